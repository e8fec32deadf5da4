// What a table plan is made of.
import ./names { Id }

pub const max_chairs = 100

pub type Chairs = Int where 0 <= it <= max_chairs

// A share is the most chairs that one side's guests may fill.
pub data Table { chairs: Chairs, is_honor: Bool, bride_share: Chairs, groom_share: Chairs }

pub data Layout { tables: Map<Id, Table> = Map() }
