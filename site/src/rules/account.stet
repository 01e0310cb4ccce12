// Where a walk's weight is, as it's written under each drawing.
import ./precision { Precision }
import ./walk { Walk }

// It reads `at_footings` + `traveling`, then the sign, then `entered`.
pub data Account { at_footings: Text, traveling: Text, sign: Text, entered: Text }

pub fn Account.new(walk: Walk, precision: Precision) -> Account {
  (at_footings, traveling) = (walk.at_footings(), walk.traveling())
  Account {
    at_footings: precision.pounds(at_footings),
    traveling: precision.pounds(traveling),
    sign: precision.equals_sign(at_footings, traveling),
    entered: precision.pounds(walk.frame.entered()),
  }
}
