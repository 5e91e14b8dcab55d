// What the marketer is looking at.
import ./run

// The member whose inbox is open, by their position in the crowd.
pub var member: Size? = none

pub live traced = @member.map(index => run.report.stories[index])

pub fn open_inbox(index: Size) { @member = index }

pub fn close_inbox() { @member = none }
