// A container's passing through the gate, as a log tells of it.
import time { Date }
import ../share/tariff { Kind }
import ./container_number { ContainerNumber }

pub type Direction = arrival | departure

// `line` is a line's code.
pub data Move { number: ContainerNumber, direction: Direction, date: Date, line: Text, kind: Kind }
