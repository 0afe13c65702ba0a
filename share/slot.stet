// When a grower presses, as their week stands now.
import time { TimeOfDay }
import ./week { Weekday }

// How an entry came by its day. The draw's choices count from 1.
pub type Origin = draw(choice: Int) | waiting_list

pub data Slot { day: Weekday, arrival: TimeOfDay, origin: Origin }
