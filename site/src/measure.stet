// What the ledger can say about the players' experience. Less is better in each.
import ./simulation/ledger { Tally }
import ./words

pub table Measure | label: Str {
  gave_up         | "Gave up"
  wait            | "Average wait"
  ping            | "Average ping"
  spread          | "Skill spread"
}

pub table Measure.of(self, tally: Tally) -> Int? {
  :gave_up | _ => tally.percent_gave_up()
  :wait    | _ => tally.average_wait()
  :ping    | _ => tally.average_ping()
  :spread  | _ => tally.average_spread()
}

pub fn Measure.written(self, value: Int?) -> Text {
  number = value else return "–"
  match self {
    :gave_up => "{number}%"
    :wait => words.duration(number)
    :ping => "{number} ms"
    :spread => "{number}"
  }
}
