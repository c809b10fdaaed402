// The choices that the player has made, from which everything else is worked out.
import ./choices { Decision }
import ./porters { Porter }

// The choices that the player made for each porter, in the order of `Porter.all`.
pub type Records = List<List<Decision>>

pub fn record_of(records: Records, porter: Porter) -> List<Decision> {
  claim every index, record in records {
    if Porter.all.get(index) == porter { result == record }
  }

  records.get(Int(porter)) else []
}
