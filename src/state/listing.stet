// Listing the tests that a report has and the register doesn't.
part of state

// Adds each of these that's still unlisted, and returns how many that was.
pub fn State.add_unlisted(edit self, edit tx: Tx, match_keys: [Text], behavior_ids: [Text]) -> Int {
  // A test that's already listed is left as it is, and nothing gains a result.
  claim every id: Text {
    if (old @tests).row(id) is some(listed) { @tests.row(id) == listed }
  }

  claim identical(@results, old @results)

  var added = 0
  for match_key in match_keys {
    invariant every id: Text {
      if (old @tests).row(id) is some(listed) { @tests.row(id) == listed }
    }

    // The rules about names and links rest on this.
    invariant every id: Text {
      if @tests.row(id) is some(test) and (old @tests).row(id) is none {
        is_visible(test.name)
          and every linked in test.behavior_ids { @behaviors.row(linked) is not none }
      }
    }

    // The rules about the history rest on these. Each new test has an event, and each is true.
    invariant every id: Text {
      if @tests.row(id) is not none and (old @tests).row(id) is none {
        any key: Text {
          (old @history).row(key) is none
            and @history.row(key) is some(event)
            and event.subject.id == id
            and event.action is :test_added
        }
      }
    }

    invariant every key: Text {
      if (old @history).row(key) is some(event) { @history.row(key) == event }
    }

    invariant every key: Text {
      if @history.row(key) is some(event) and (old @history).row(key) is none {
        event.action is :test_added
          and event.actor_id == tx.user_id
          and event.at == tx.now
          and (old @tests).row(event.subject.id) is none
          and @tests.row(event.subject.id) is some(test)
          and test.name == event.subject.name
          and test.standing is :working
      }
    }

    spelling = @unlisted.get(match_key)?.spelling else continue
    if @is_listed(match_key) { continue }
    _ = @add_test(edit tx, spelling.name, spelling.suite, behavior_ids)
    added += 1
  }

  added
}

fn State.is_listed(self, match_key: Text) -> Bool {
  @tests.count_by(it => it.match_key, match_key) > 0
}
