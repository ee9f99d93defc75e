// Requests for models, as their askers and the moderators see them.
import ../../src/requests
import ./wording

pub view OwnRequests() {
  live own = Server.requests.mine()

  if @own is some(own) and not own.is_empty() {
    <div class="card stack">
      <h2>"You asked for"</h2>
      <ul class="list requests">
        for request in own {
          title = wording.title(request.details)
          <li>
            <div>
              {title}
              <small>
                if request.is_declined {
                  "Declined by a moderator"
                } else {
                  "Waiting for a moderator"
                }
              </small>
            </div>
            <button
              class="ghost"
              aria-label="Remove the request for {title}"
              on.click={await Server.requests.withdraw(request.id)}
            >
              "Remove"
            </button>
          </li>
        }
      </ul>
    </div>
  }
}

pub view WaitingRequests() {
  live waiting = Server.requests.waiting()

  if @waiting is some(waiting) and not waiting.is_empty() {
    <div class="card stack">
      <h2>"Members have asked for"</h2>
      <ul class="list requests">
        for request in waiting {
          title = wording.title(request.details)
          <li>
            <div>
              {title}
              <small>
                "{wording.category_label(request.details.category)} · from {request.asker}"
              </small>
            </div>
            <button aria-label="List {title}" on.click={await Server.requests.accept(request.id)}>
              "List"
            </button>
            <button
              class="ghost"
              aria-label="Decline {title}"
              on.click={await Server.requests.decline(request.id)}
            >
              "Decline"
            </button>
          </li>
        }
      </ul>
    </div>
  }
}

// Tells a moderator, on any screen, that there are requests to answer.
pub view WaitingCount() {
  live waiting = Server.requests.waiting()

  if @waiting is some(waiting) and not waiting.is_empty() {
    <span class="badge primary waiting-count">
      {waiting.size}<span class="sr-only">" waiting"</span>
    </span>
  }
}
