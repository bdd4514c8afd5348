// The plan that's open, and what the check makes of it.
import ../rules/inspection
import ../rules/samples

pub var plan = samples.community_hall()
pub live report = inspection.inspect(@plan)
