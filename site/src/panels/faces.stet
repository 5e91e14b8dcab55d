// The whole crowd, with a face for each member.
import icons { Icon }
import ../looks { IconButton, MoodIcon }
import ../rules/verdict { Mood }
import ../state/run
import ../state/selection

pub view Faces() {
  <section>
    <header>
      <h2>"Pick a face to open its inbox"</h2>
      <IconButton label="Invent new members" on.click={run.invent_new_members()}>
        <Icon name={icons.dices}/>
      </IconButton>
    </header>
    for mood in Mood.all { <FaceGroup mood={mood}/> }
  </section>
}

view FaceGroup(mood: Mood) {
  live indexes = run.report.members_who_are(mood)

  if @indexes.is_empty() { return }
  <div class="group mood-{mood.name}" role="group" aria-label={mood.label}>
    <h3>
      {mood.label} if mood is :pestered | :forgotten { " only" } " · {@indexes.size}"
    </h3>
    for position, index in @indexes key index {
      story = run.report.stories[index]
      // Tab stops once in each group, and the inbox's own buttons go on through the rest.
      <button
        id="face-{index}"
        class="plain"
        class.faded={selection.card is some(card) and not story.has_reached(card.id)}
        aria-label={story.member.name}
        data-tip={story.member.name}
        tabindex={if position == 0 { 0 } else { -1 }}
        on.click={selection.open_inbox(index)}
      >
        <MoodIcon mood={mood}/>
      </button>
    }
  </div>
}
