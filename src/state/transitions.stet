// How a test moves between working, waiting for a lead, and quarantine.
part of state

pub type Outcome = done | sent_to_lead

// Makes the removal at once if every behavior would keep a guard, and otherwise saves it as a
// request. Changes are made one at a time, so of two that race, the second sees the first.
pub fn State.ask(edit self, edit tx: Tx, id: Text, removal: Removal, reason: Reason) -> Outcome {
  // Asking never leaves a behavior unguarded, whoever asks.
  claim every behavior_id: Text {
    if (old self).is_guarded(behavior_id) { @is_guarded(behavior_id) }
  }

  // A working test can always be put up for quarantine.
  claim if (old @tests).row(id)?.standing == :working and removal is :quarantine(_) { succeeds }

  // The lead is asked exactly when this would take away a behavior's only guard.
  claim if succeeds and (old @tests).row(id) is some(test) {
    (result == :sent_to_lead) == any behavior_id in test.behavior_ids {
      (removal is :quarantine(_) | :delete or removal == :unlink(behavior_id))
        and (old self).guard_count(behavior_id) <= 1
    }
  }

  // It changes just this test, and records that. The proof that every change does rests on this.
  claim if succeeds {
    @tests.differs_only_at(old @tests, id) and has_new_event(old self, self, :a_test, id)
  }

  saved = @test(id)
  @check_removable(saved, removal)
  request = Request { removal, reason, author_id: tx.user_id, asked_at: tx.now }
  if @would_unguard(saved, removal).is_empty() {
    @carry_out(id, saved, request, tx.now)
    @record_test(edit tx, :removed(removal), id, saved, note: reason)
    proof event_is_found(old self, self, id, :removed(removal))
    return :done
  }

  @tests.put(id, Test { ..saved, standing: :waiting(request) })
  @record_test(edit tx, :requested(removal), id, saved, note: reason)
  proof event_is_found(old self, self, id, :requested(removal))
  :sent_to_lead
}

fn State.check_removable(self, test: Test, removal: Removal) {
  match test.standing {
    :working => {}
    :waiting(request) => {
      name = account.name_of(self, request.author_id)
      fail calls.invalid(
        "{name} already has a request about this test, which is waiting for the lead."
      )
    }
    :quarantined(quarantine) if removal is :quarantine(_) => fail calls.invalid(
      "{account.name_of(self, quarantine.owner_id)} has already quarantined this test."
    )
    :quarantined(_) => fail calls.invalid("This test is in quarantine, so restore it first.")
  }

  if removal is :unlink(behavior_id) and not test.behavior_ids.has(behavior_id) {
    fail calls.invalid("This test isn't linked to that behavior any more.")
  }
}

pub fn State.approve(edit self, edit tx: Tx, id: Text, note: Note) {
  // Nothing is left unguarded but what the lead is warned of.
  claim every behavior_id: Text {
    if (old self).is_guarded(behavior_id) and not @is_guarded(behavior_id) {
      (old @tests).row(id) is some(test)
        and test.standing is :waiting(asked)
        and (old self).would_unguard(test, asked.removal).has(behavior_id)
    }
  }

  // Its event names each behavior that it costs a guard. The proof of that rule rests on this.
  claim if succeeds {
    every key: Text {
      if @history.row(key) is some(event) and (old @history).row(key) != event {
        tells_of_losses(event, old self, self)
      }
    }
  }

  saved = @test(id)
  request = waiting_request(saved)
  cost = @named(@would_unguard(saved, request.removal))
  left_unguarded = cost.map(behavior => behavior.name)
  prove every behavior in cost { left_unguarded.has(behavior.name) }

  @carry_out(id, saved, request, tx.now)
  prove every behavior_id in saved.behavior_ids {
    if @tests.row(id)?.guards(behavior_id) != true and @behaviors.row(behavior_id) is some(lost) {
      request.removal.affects(behavior_id)
        and (@is_guarded(behavior_id) or left_unguarded.has(lost.name))
    }
  }

  @record_test(edit tx, :approved(request.removal, left_unguarded), id, saved, note: note)
}

pub fn State.decline(edit self, edit tx: Tx, id: Text, reason: Reason) {
  saved = @test(id)
  request = waiting_request(saved)
  @tests.put(id, Test { ..saved, standing: :working })
  @record_test(edit tx, :declined(request.removal), id, saved, note: reason)
}

pub fn State.withdraw(edit self, edit tx: Tx, id: Text) {
  saved = @test(id)
  request = waiting_request(saved)
  @tests.put(id, Test { ..saved, standing: :working })
  @record_test(edit tx, :withdrawn(request.removal), id, saved)
}

fn waiting_request(test: Test) -> Request {
  test.request() else fail calls.invalid("This test has no request waiting any more.")
}

pub fn State.restore(edit self, edit tx: Tx, id: Text, note: Note) {
  saved = @test(id)
  if not saved.is_quarantined() { fail calls.invalid(not_in_quarantine) }
  @tests.put(id, Test { ..saved, standing: :working })
  @record_test(edit tx, :restored, id, saved, note: note)
}

pub fn State.reschedule(edit self, edit tx: Tx, id: Text, due: Date, reason: Reason) {
  // No behavior loses a guard by it. The proof of the rule about unguarded ones rests on this.
  claim every behavior_id: Text {
    if (old self).is_guarded(behavior_id) { @is_guarded(behavior_id) }
  }

  saved = @test(id)
  var quarantine = saved.quarantine() else fail calls.invalid(not_in_quarantine)
  if due == quarantine.due {
    fail calls.invalid("That's already its return date.", field: "due")
  }

  quarantine.due = due
  @tests.put(id, Test { ..saved, standing: :quarantined(quarantine) })
  @record_test(edit tx, :rescheduled(due), id, saved, note: reason)
}

const not_in_quarantine = "This test isn't in quarantine any more."

fn State.carry_out(edit self, id: Text, test: Test, request: Request, now: Moment) {
  match test.after(request, now) {
    some(changed) => @tests.put(id, changed)
    none => {
      @tests.remove(id)
      @results.remove(id)
    }
  }
}
