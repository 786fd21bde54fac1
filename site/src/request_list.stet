// Requests to remove a tie, as their member sees them and as the moderators do.
import calls
import widgets/toasts
import ../../src/requests { ShownRequest }
import ../../src/shown { ShownTie }
import ./moderator_buttons { RemoveTieButton }
import ./reason_button { ReasonButton }
import ./wording { tie_text }

pub view AskButton(tie: ShownTie) {
  <ReasonButton
    label="Mistake?"
    title="Ask to remove your tie to {tie.maker.name}"
    accept="Send request"
    on.accept={
      await Server.requests.ask(tie.id, value.reason)
      toasts.show("Your request is with the moderators.")
    }
  >
    "Only a moderator can remove a tie, and only they will see what you write. If a date is wrong, declare the tie again with the right one too."
  </ReasonButton>
}

pub view OwnRequests() {
  live own = Server.requests.mine()

  for request in @own else [] key request.tie.id {
    <div class="card request">
      <div>
        <strong>"You asked to remove your tie to {request.tie.maker.name}"</strong>
        <Grounds request={request}/>
        if request.answer is some(answer) { <p>"A moderator kept it: “{answer}”"</p> }
      </div>
      <span class="badge">
        if request.answer is none { "Waiting" } else { "Kept" }
      </span>
    </div>
  }
}

pub view WaitingRequests() {
  live waiting = Server.requests.waiting()

  for request in @waiting else [] key request.tie.id { <WaitingRequest request={request}/> }
}

view WaitingRequest(request: ShownRequest) {
  live decision = calls.deciding_on(request)
  live tie = request.tie

  <div class="card request">
    <div>
      <strong>"{@tie.member.name} asks to remove their tie to {@tie.maker.name}"</strong>
      <Grounds request={request}/>
    </div>
    <ReasonButton
      label="Keep"
      title="Keep {@tie.member.name}'s tie to {@tie.maker.name}"
      accept="Keep the tie"
      on.accept={await Server.requests.decline(@decision.seen, value.reason)}
    >
      "Only {@tie.member.name} and the moderators will see your reason."
    </ReasonButton>
    <RemoveTieButton tie={@tie}/>
  </div>
}

view Grounds(request: ShownRequest) {
  <p class="muted">"{tie_text(request.tie.kind, request.tie.period)} · “{request.reason}”"</p>
}

// How many are waiting, for a moderator's menu.
pub view WaitingCount() {
  live waiting = Server.requests.waiting()

  if @waiting is some(list) and not list.is_empty() {
    <span class="badge warning" aria-label="{list.size} waiting">"{list.size}"</span>
  }
}
