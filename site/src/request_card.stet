// A request that's waiting, with what it would cost and the buttons that end it.
import avatar { Avatar }
import calls { Seen }
import widgets/relative_time { RelativeTime }
import widgets/toasts
import ../../src/requests { Approval }
import ../../src/shown { ListedTest, Request, Test }
import ./forms { FormButtons, FormDialog, LongField }
import ./words { names_of, removal_terms, removal_verb }

pub view RequestCard(listed: ListedTest, request: Request) {
  live has_lapsed = request.removal is :quarantine(due) and due < listed.today

  <div class="card stack request">
    <Ask test={listed.test}/>
    <Cost approval={Approval { test: listed.test, would_unguard: listed.would_unguard }}/>
    if @has_lapsed {
      <p class="alert warning">"Its return date has passed, so it can't be approved."</p>
    }
    <Answers listed={listed} has_lapsed={@has_lapsed}/>
  </div>
}

// A dialog shows this too, since it covers the card, and the request may be replaced while it's
// open.
view Ask(test: Test) {
  request = test.request else return
  unlinked = test.behaviors.filter(it => request.removal == :unlink(it.id))

  <div class="byline">
    <Avatar name={request.author}/>
    <div class="two-lines">
      <p class="ask">
        "{request.author} asks to {removal_verb(request.removal)} "
        <a href="/tests/{test.id}">{test.details.name}</a>
        {removal_terms(request.removal, names_of(unlinked))}
      </p>
      <small><RelativeTime at={request.asked_at} is_past={true}/></small>
    </div>
  </div>
  <p class="quote prose">{request.reason}</p>
}

view Cost(approval: Approval) {
  if approval.would_unguard.is_empty() {
    <p class="alert success cost">
      "Another test is on guard now, so this would leave nothing unguarded."
    </p>
  } else {
    <p class="alert danger cost">
      "This would leave {names_of(approval.would_unguard)} unguarded."
    </p>
  }
}

view Answers(listed: ListedTest, has_lapsed: Bool) {
  live name = listed.test.details.name
  live decision = calls.deciding_on(listed.test)
  live approval =
    calls.deciding_on(Approval { test: listed.test, would_unguard: listed.would_unguard })
  var is_approving = false
  var is_declining = false

  <div class="row">
    if listed.may_decide {
      if not has_lapsed {
        <button class="primary" aria-label="Approve {@name}" on.click={@is_approving = true}>
          "Approve"
        </button>
      }
      <button aria-label="Decline {@name}" on.click={@is_declining = true}>"Decline"</button>
    }
    if listed.may_withdraw {
      <button
        aria-label="Withdraw {@name}"
        on.click={await Server.requests.withdraw(@decision.seen)}
      >
        "Withdraw"
      </button>
    }
    <small class="muted">"The test stays switched on until this is approved."</small>
  </div>
  if @is_approving {
    <ApproveDialog seen={@approval.seen} on.close={@is_approving = false}/>
  }
  if @is_declining {
    <DeclineDialog seen={@decision.seen} on.close={@is_declining = false}/>
  }
}

view ApproveDialog(seen: Seen<Approval>, on.close) {
  <FormDialog title="Approve this request?" on.close={on.close()}>
    <form
      key={seen.value.test.id}
      on.submit={
        await Server.requests.approve(seen, form)
        toasts.show("You've approved the request.", kind: :success)
        on.close()
      }
    >
      <Ask test={seen.value.test}/>
      <Cost approval={seen.value}/>
      <LongField label="Any conditions? (optional)" name="note" autofocus/>
      <FormButtons submit="Approve it" on.cancel={on.close()}/>
    </form>
  </FormDialog>
}

view DeclineDialog(seen: Seen<Test>, on.close) {
  <FormDialog title="Decline this request?" on.close={on.close()}>
    <form
      key={seen.value.id}
      on.submit={
        await Server.requests.decline(seen, form)
        toasts.show("You've declined the request.")
        on.close()
      }
    >
      <Ask test={seen.value}/>
      <LongField label="What should they do instead?" name="reason" required autofocus/>
      <FormButtons submit="Decline it" on.cancel={on.close()}/>
    </form>
  </FormDialog>
}
