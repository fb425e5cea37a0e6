// What can be wrong with a typed substitution.
import ./term { Kind, Name }
import ./trap { Trap }

// A Kind is that of the binder that the slip is about.
pub type Slip =
  | captured(kind: Kind, name: Name)
  | captured_by_new_name(kind: Kind, name: Name, old_name: Name)
  | replaced_bound(kind: Kind, name: Name)
  | hidden_by_new_name(outer: Kind, inner: Kind, name: Name)
  | renamed_for_outer(outer: Kind, inner: Kind, name: Name, written: Name)
  | replaced_late(kind: Kind, name: Name)  // Another bound use was rightly left alone.
  | left_behind(kind: Kind, name: Name, new_name: Name)
  | closed_early(kind: Kind, binder: Name)
  | missed_in_definition(name: Name)  // The definition is that of a let of this name.
  | renamed_in_definition(name: Name, new_name: Name)
  | ran_on(kind: Kind, binder: Name)
  | missed(name: Name)
  | renamed_free(name: Name, written: Name)
  | wrong_name(name: Name, written: Name)
  | regrouped
  | unrecognized

// `uses` says where in the answer the slip shows, if it's anywhere in particular.
pub data Finding { slip: Slip, uses: List<Int> = [] }

pub table trap_behind(slip: Slip) -> Trap? {
  :captured(_, _) or :captured_by_new_name(_, _, _) => :capture
  :replaced_bound(_, _) or :hidden_by_new_name(_, _, _) or :renamed_for_outer(_, _, _, _) => :shadowing
  :replaced_late(_, _) or :left_behind(_, _, _) or :closed_early(_, _) => :scope
  :missed_in_definition(_) or :renamed_in_definition(_, _) => :recursion
  else => none
}

// Whether she gave a binder a new name, and then it lost a use or took another's. A new name that
// captures a free one is an ordinary capture, since no term can foresee which name she'll choose.
pub table is_in_renaming(slip: Slip) -> Bool {
  :left_behind(_, _, _)          => true
  :renamed_for_outer(_, _, _, _) => true
  :hidden_by_new_name(_, _, _)   => true
  :renamed_in_definition(_, _)   => true
  else                           => false
}
