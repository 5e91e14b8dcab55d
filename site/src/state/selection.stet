// What the marketer is looking at.
import ./design
import ./run

var card_id: Int? = none

// This is none once the card has gone, as it may by Undo or in another tab.
pub live card = design.current.cards.first_where(it => it.id == @card_id)

// The member whose inbox is open, by their position in the crowd.
pub var member: Size? = none

pub live traced = @member.map(index => run.report.stories[index])

pub fn select_card(id: Int?) { @card_id = id }

pub fn open_inbox(index: Size) { @member = index }

pub fn close_inbox() { @member = none }
