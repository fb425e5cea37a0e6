// What the shadowing, scope and recursion traps mean, and what it means for a binder to need a
// renaming that leaves room for a slip at each trap.
import ./binding {
  binder_count, binder_name, binder_of, defines, encloses, follows_dot, reaches, use_count,
  use_name,
}
import ./binding_laws { is_right_arrow }
import ./owner { Owner }
import ./substitution { Substitution }
import ./term { Name, Term }
import ./trap { Trap }

// Some use is in the bodies of two binders of its name.
pub spec fn has_shadowing(term: Term) -> Bool {
  any use in 0..use_count(term) {
    any inner in 0..binder_count(term) {
      reaches(term, inner, use) and any outer in 0..inner { reaches(term, outer, use) }
    }
  }
}

// Some binder of this name owns the use right after its dot, and another one too.
pub spec fn has_scope_to_cut(term: Term, name: Name) -> Bool {
  any binder in 0..binder_count(term) { can_be_cut(term, binder, name) }
}

pub spec fn can_be_cut(term: Term, binder: Int, name: Name) -> Bool {
  binder_name(term, binder) == name and is_led_by(term, binder, name) and owns_several(term, binder)
}

pub spec fn is_led_by(term: Term, binder: Int, name: Name) -> Bool {
  any use in 0..use_count(term) {
    follows_dot(term, binder, use) and use_name(term, use) == name
  }
}

pub spec fn owns_a_use(term: Term, binder: Int) -> Bool {
  any use in 0..use_count(term) { binder_of(term, use) == some(binder) }
}

pub spec fn owns_several(term: Term, binder: Int) -> Bool {
  any later in 0..use_count(term) {
    binder_of(term, later) == some(binder)
      and any earlier in 0..later { binder_of(term, earlier) == some(binder) }
  }
}

// Some let of this name has a free use of it in its definition.
pub spec fn has_recursion(term: Term, name: Name) -> Bool {
  any binder in 0..binder_count(term) {
    binder_name(term, binder) == name and seems_recursive(term, binder)
  }
}

pub spec fn seems_recursive(term: Term, binder: Int) -> Bool {
  any use in 0..use_count(term) { is_free_namesake(term, binder, use) }
}

// The use is in that let's definition and has its name, and nothing owns it.
pub spec fn is_free_namesake(term: Term, binder: Int, use: Int) -> Bool {
  defines(term, binder, use)
    and use_name(term, use) == binder_name(term, binder)
    and binder_of(term, use) is none
}

// Some binder has to be renamed, and there's room to fall into this trap while renaming it.
pub spec fn has_renaming_for(task: Substitution, trap: Trap) -> Bool {
  any binder in 0..binder_count(task.body) {
    must_be_renamed(task, binder) and has_room_for(task.body, binder, trap)
  }
}

// The binder has a name that's free in the replacement, and a use to be replaced in its body.
pub spec fn must_be_renamed(task: Substitution, binder: Int) -> Bool {
  task.replacement.has_free(binder_name(task.body, binder))
    and any use in 0..use_count(task.body) { is_target_in(task, binder, use) }
}

pub spec fn is_target_in(task: Substitution, binder: Int, use: Int) -> Bool {
  term = task.body
  encloses(term, binder, use) and use_name(term, use) == task.name and binder_of(term, use) is none
}

pub spec fn has_room_for(term: Term, binder: Int, trap: Trap) -> Bool {
  match trap {
    :scope => owns_several(term, binder)
    :shadowing => any use in 0..use_count(term) { is_hidden_from(term, binder, use) }
    :capture => true
    :recursion => seems_recursive(term, binder) and owns_a_use(term, binder)
  }
}

// The use has that binder's name and is in its body, but one further in owns it.
pub spec fn is_hidden_from(term: Term, binder: Int, use: Int) -> Bool {
  reaches(term, binder, use) and binder_of(term, use) != some(binder)
}

pub proof fn counting_owners(term: Term, owners: [Owner], binder: Int) {
  require owners.size == use_count(term)
  require every use, owner in owners { is_right_arrow(term, use, owner) }
  claim (owners.count(it => it == :binder(binder)) > 1) == owns_several(term, binder)
}
