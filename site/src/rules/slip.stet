// What can be wrong with a typed substitution.
import ./term { Name }
import ./trap { Trap }

pub type Slip =
  | captured(name: Name)
  | captured_by_new_name(name: Name, old_name: Name)
  | replaced_bound(name: Name)
  | hidden_by_new_name(name: Name)
  | renamed_for_outer(name: Name, written: Name)
  | replaced_late(name: Name)  // Another bound use was rightly left alone.
  | left_behind(name: Name, new_name: Name)
  | closed_early(binder: Name)
  | ran_on(binder: Name)
  | missed(name: Name)
  | renamed_free(name: Name, written: Name)
  | wrong_name(name: Name, written: Name)
  | regrouped
  | unrecognized

// `uses` says where in the answer the slip shows, if it's anywhere in particular.
pub data Finding { slip: Slip, uses: List<Int> = [] }

pub table trap_behind(slip: Slip) -> Trap? {
  :captured(_) or :captured_by_new_name(_, _) => :capture
  :replaced_bound(_) or :hidden_by_new_name(_) or :renamed_for_outer(_, _) => :shadowing
  :replaced_late(_) or :left_behind(_, _) or :closed_early(_) => :scope
  else                                        => none
}

// Whether she gave a λ a new name, and then it lost a use or took another's. A new name that
// captures a free one is an ordinary capture, since no term can foresee which name she'll choose.
pub fn is_in_renaming(slip: Slip) -> Bool {
  slip is :left_behind(_, _) | :renamed_for_outer(_, _) | :hidden_by_new_name(_)
}
