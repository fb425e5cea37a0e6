// The four mistakes that the drill looks for, and sets terms to provoke.
import json { Json }

pub table Trap | title: Str {
  shadowing    | "Shadowing overlooked"
  scope        | "Scope ended too soon"
  capture      | "Free name captured"
  recursion    | "Let taken as recursive"
}

pub Trap is Json
