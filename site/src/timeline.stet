// A list of events from the history.
import icons { Icon }
import locale
import widgets/relative_time { RelativeTime }
import ../../src/events { Action }
import ../../src/history { Event, Topic }
import ./words { removal_terms, removal_verb }

pub view Timeline(topic: Topic, empty: Str = "Nothing has happened yet.") {
  // The cursors of the pages that the person has stepped back to.
  var cursors: List<Text> = []
  live found = Server.history.page(topic, @cursors.last() else "")

  page = @found else return

  if page.events.is_empty() { <p class="muted">{empty}</p> }
  <ol class="timeline">
    for entry in page.events { <Entry entry={entry}/> }
  </ol>
  if page.next is not none or not @cursors.is_empty() {
    <div class="row">
      if not @cursors.is_empty() { <button on.click={_ = @cursors.pop()}>"Newer"</button> }
      if page.next is some(next) { <button on.click={@cursors.push(next)}>"Older"</button> }
    </div>
  }
}

view Entry(entry: Event) {
  <li>
    <span class="mark {tone(entry.action)}"><ActionIcon action={entry.action}/></span>
    <div>
      <p class="sentence">
        <b>{entry.actor}</b>
        " {verb(entry.action)} "
        <Subject entry={entry}/>
        {ending(entry)}
      </p>
      if not entry.note.is_blank() { <p class="note prose">{entry.note}</p> }
    </div>
    <RelativeTime class="when" at={entry.at} is_past={true}/>
  </li>
}

view Subject(entry: Event) {
  live name = entry.subject.name

  match entry.subject.id {
    none => <span>{@name}</span>
    some(id) if entry.action is :behavior_added | :behavior_edited(_) => <a href="/behaviors/{id}">
      {@name}
    </a>
    some(id) => <a href="/tests/{id}">{@name}</a>
  }
}

// What goes between the person's name and the subject's.
fn verb(action: Action) -> Text {
  match action {
    :behavior_added => "added the behavior"
    :behavior_edited(_) => "edited the behavior"
    :behavior_deleted => "deleted the behavior"
    :test_added => "added the test"
    :test_edited(_) => "edited the test"
    :linked => "linked"
    :removed(:quarantine(_)) => "quarantined"
    :removed(:unlink(_)) => "unlinked"
    :removed(:delete) => "deleted the test"
    :requested(removal) => "asked to {removal_verb(removal)}"
    :approved(removal, _) => "approved the request to {removal_verb(removal)}"
    :declined(removal) => "declined the request to {removal_verb(removal)}"
    :withdrawn(removal) => "withdrew the request to {removal_verb(removal)}"
    :rescheduled(_) => "moved the return of"
    :restored => "restored"
    :noted => "wrote a note on"
    :person_renamed(old_name) => "renamed {old_name} to"
    :key_created => "created the key"
    :key_revoked => "revoked the key"
  }
}

// What follows the subject's name.
fn ending(entry: Event) -> Text {
  behaviors = locale.list(entry.behaviors)
  match entry.action {
    :behavior_edited(old_name) | :test_edited(old_name) if old_name != entry.subject.name =>
      ", which was called “{old_name}”"
    :linked => " to {behaviors}"
    :removed(removal) | :requested(removal) | :declined(removal) | :withdrawn(removal) =>
      removal_terms(removal, behaviors)
    :approved(removal, []) => removal_terms(removal, behaviors)
    :approved(removal, names) =>
      "{removal_terms(removal, behaviors)}, leaving {locale.list(names)} unguarded"
    :rescheduled(due) => " to {locale.date(due)}"
    else => ""
  }
}

table tone(action: Action) -> Literal {
  :restored                => "is-good"
  :removed(:quarantine(_)) => "is-off"
  :rescheduled(_)          => "is-off"
  :approved(_, _)          => "is-bad"
  :requested(_)            => "is-waiting"
  else                     => "is-plain"
}

view ActionIcon(action: Action) {
  match action {
    :behavior_added | :test_added => <Icon name={icons.plus}/>
    :behavior_edited(_) | :test_edited(_) | :person_renamed(_) => <Icon name={icons.pencil}/>
    :behavior_deleted | :removed(:delete) => <Icon name={icons.trash}/>
    :linked => <Icon name={icons.link}/>
    :removed(:unlink(_)) => <Icon name={icons.unlink}/>
    :removed(:quarantine(_)) => <Icon name={icons.pause}/>
    :requested(_) => <Icon name={icons.hourglass}/>
    :approved(_, _) => <Icon name={icons.stamp}/>
    :declined(_) | :withdrawn(_) => <Icon name={icons.x}/>
    :rescheduled(_) => <Icon name={icons.calendar_clock}/>
    :restored => <Icon name={icons.play}/>
    :noted => <Icon name={icons.message_square}/>
    :key_created | :key_revoked => <Icon name={icons.key_round}/>
  }
}
