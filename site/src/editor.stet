// Which form is open.
import ./rules/shelf { Shelf }

pub type Subject =
  | new_product
  | product(id: Int)
  | new_shelf(like: Shelf?)
  | shelf(id: Int)
  | shop
  | changeover
  | slow_sellers

pub var subject: Subject? = none

pub fn open(chosen: Subject) { @subject = chosen }

pub fn close() { @subject = none }
