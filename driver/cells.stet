// What a scan found out about each cell.

must only panic explicitly

import ../protocol { Millivolts }

// Why a cell has no reading that can be believed.
pub type Fault = not_scanned | no_answer | not_paused | stuck_resistor

pub type Reading = valid(Millivolts) | invalid(Fault)

pub type Channel = Int where 0 <= it < protocol.channels_per_chip

// Chips and channels are counted from 0, starting at the battery's negative end.
pub data Cell { chip: Size, channel: Channel, reading: Reading = :invalid(:not_scanned) }
