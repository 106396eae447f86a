// The rows that the server saves. A form shows the message that follows each `where`.
import time { Date }
import unicode
import ../share/test_names
import ../share/visibility { is_visible }

pub type UserName = Text
  where not it.is_blank() and it.char_count() <= 100, "Enter a name of up to 100 characters."

pub type Name = Text
  where not unicode.trim(it).is_empty() and it.char_count() <= 200,
    "Enter a name of up to 200 characters."

// A product area or a test suite. It may be empty.
pub type Group = Text where it.char_count() <= 200, "Keep this to 200 characters."

pub type Note = Text where it.char_count() <= 1_000, "Keep this to 1,000 characters."

// Older data may have a reason that's invisible, which a new one can't be.
pub type SavedReason = Text
  where not unicode.trim(it).is_empty() and it.char_count() <= 1_000,
    "Write a few words, in up to 1,000 characters."

pub type Reason = SavedReason where is_visible(it), "Write a few words, in up to 1,000 characters."

pub data Behavior { name: Name, area: Group = "", description: Note = "" }

pub data Test {
  name: Name,
  suite: Group = "",
  behavior_ids: List<Text> = [],
  standing: Standing = :working,
}

// A test that's waiting for a lead's decision is still switched on.
pub type Standing = working | waiting(Request) | quarantined(Quarantine)

// The ways in which a test can stop guarding a behavior.
pub type Removal = quarantine(due: Date) | unlink(behavior_id: Text) | delete

pub fn Removal.affects(self, behavior_id: Text) -> Bool {
  if self is :unlink(unlinked) { unlinked == behavior_id } else { true }
}

pub data Request { removal: Removal, reason: SavedReason, author_id: Text, asked_at: Moment }

// `first_due` is the return date that its owner promised, and `due` is where that has been moved
// to.
pub data Quarantine {
  reason: SavedReason,
  owner_id: Text,
  started_at: Moment,
  first_due: Date,
  due: Date,
}

pub fn Test.match_key(self) -> Text { test_names.match_key(@suite, @name) }

pub fn Test.request(self) -> Request? {
  if @standing is :waiting(request) { request } else { none }
}

pub fn Test.quarantine(self) -> Quarantine? {
  if @standing is :quarantined(quarantine) { quarantine } else { none }
}

pub fn Test.is_quarantined(self) -> Bool { @standing is :quarantined(_) }

pub fn Test.guards(self, behavior_id: Text) -> Bool {
  @behavior_ids.has(behavior_id) and not @is_quarantined()
}

// Returns the test as it is once the request has been carried out, or none if that deletes it.
pub fn Test.after(self, request: Request, now: Moment) -> Test? {
  // The rules and the mutations both call this, so only a claim would notice a mistake in it.
  claim (result is none) == (request.removal is :delete)
  claim if result is some(changed) { changed.name == @name and changed.suite == @suite }
  claim if result is some(changed) and request.removal is :quarantine(promised) {
    changed.standing is :quarantined(made)
      and made.due == promised
      and made.first_due == promised
      and made.reason == request.reason
      and made.owner_id == request.author_id
      and made.started_at == now
      and changed.behavior_ids == @behavior_ids
  }

  claim if result is some(changed) and request.removal is :unlink(unlinked) {
    changed.standing is :working and every id: Text {
      changed.behavior_ids.has(id) == (@behavior_ids.has(id) and id != unlinked)
    }
  }

  match request.removal {
    :quarantine(due) => {
      Request { reason, author_id: owner_id, .. } = request
      quarantine = Quarantine { reason, owner_id, started_at: now, first_due: due, due }
      Test { ..self, standing: :quarantined(quarantine) }
    }
    :unlink(behavior_id) => Test {
      ..self,
      behavior_ids: @behavior_ids.filter(id => id != behavior_id),
      standing: :working,
    }
    :delete => none
  }
}
