// The forms in which one step's result may have gone on to later steps. We only see what a student
// wrote, so a result may have gone on as that, or as it stood in their calculator.
import ./working { Working }

// Two of the forms stand for habits. The `held` one is for a student who relies on their
// calculator's memory, and the `retyped` one for a student who types in what they wrote. Only this
// module knows where in the list those are.
pub type Forms { pub readonly list: List<Working> } where list.size > 0

// The first of the `others` is the one that's held.
pub fn Forms.of_answer(take others: List<Working>, take retyped: Working) -> Forms {
  others.push(retyped)
  Forms { list: others }
}

// With nothing written, the likeliest form is held, and the least likely stands for the retyped
// one.
pub fn Forms.of_blank(take likeliest_first: List<Working>) -> Forms {
  Forms { list: likeliest_first }
}

pub fn Forms.held_at(self) -> Size { 0 }

pub fn Forms.retyped_at(self) -> Size { @list.size - 1 }

pub fn Forms.held(self) -> read Working { @list[@held_at()] }

pub fn Forms.retyped(self) -> read Working { @list[@retyped_at()] }

// Adds a form to an answer's, leaving the held and the retyped ones as they are.
pub fn Forms.add(edit self, take form: Working) { @list.insert(@retyped_at(), form) }

// These forms at the same positions, and then some `more`, whose last stands for the retyped one.
pub fn Forms.followed_by(self, more: [Working]) -> Forms { Forms { list: @list + more } }

// The position of the form that each of a formula's inputs takes.
pub type Choice = List<Size>

pub fn chosen(inputs: [Forms], choice: Choice) -> List<Working> {
  List.filled_by(inputs.size, input => inputs[input].list[choice[input]])
}
