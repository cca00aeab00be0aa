// What stops a report from being made, once the file has been read, and what the user is told.
import ./cases { Case, Loading }
import ./run { Problem }
import ./wording

pub data Stop { culprit: Culprit, problem: Problem }

// The part of the file that the message names.
pub type Culprit = whole_ship | case(name: Text) | loading(Loading)

// She is lost before any damage, so no damage is to blame.
pub fn before_damage(case: Case, problem: Problem) -> Stop {
  Stop {
    culprit: if case.loading is some(loading) { :loading(loading) } else { :whole_ship },
    problem,
  }
}

// One of the case's runs couldn't be made.
pub fn in_run(case: Case, problem: Problem) -> Stop {
  Stop { culprit: if case == cases.as_drawn { :whole_ship } else { :case(case.name) }, problem }
}

pub fn Stop.message(self) -> Text {
  match @culprit {
    :whole_ship => @reason()
    :case(name) => "in case \"{name}\", {@reason()}"
    :loading(loading) => "in loading \"{loading.name}\", {@reason()}"
  }
}

fn Stop.reason(self) -> Text {
  is_ballasted = @culprit is :loading(loading) and not loading.ballast.is_empty()
  match @problem {
    :lost_intact(loss) if is_ballasted =>
      "the ship {wording.loss(loss)} with her ballast aboard, before any damage"
    :lost_intact(loss) => "the ship {wording.loss(loss)} even with no water in her"
    :unsolved(time) => "the flows at {wording.clock(time)} couldn't be worked out"
  }
}
