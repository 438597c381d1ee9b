// Which form is open. One that has no id adds something new.

pub type Subject = product(id: Int?)

pub var subject: Subject? = none

pub fn open(chosen: Subject) { @subject = chosen }

pub fn close() { @subject = none }
