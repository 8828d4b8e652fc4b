// The learning rate for each step.

pub type Rate = F64 where 0.0 <= it <= F64.max_value(), "must be 0 or more"

pub type Schedule { pub readonly rate: Rate }

pub fn Schedule.new(rate: Rate) -> Schedule { Schedule { rate } }
