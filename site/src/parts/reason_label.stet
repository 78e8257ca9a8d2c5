// A few words on why a pupil has the skill that they do.
import messages
import ../rules/progress { Reason }
import ./titles { title }

table Say                  | text: Literal? {
  starting                 | `New skill`
  trying_again             | `Trying again`
  nearly_there             | `One good slip to go`
  struggling               | `Finding it hard`
  stepped_back(from: Text) | `Stepped back from {from}`
  stuck                    | `Needs time with you`
  reviewing                | `Reviewing`
}

Say is translated

pub view ReasonLabel(reason: Reason) {
  match reason {
    :starting => <span class="status">{say(:starting)}</span>
    :trying_again => <span class="status">{say(:trying_again)}</span>
    :nearly_there => <span class="status success">{say(:nearly_there)}</span>
    :struggling => <span class="status warning">{say(:struggling)}</span>
    :stepped_back(from) => <span class="status danger">{say(:stepped_back(title(from)))}</span>
    :stuck => <span class="status danger">{say(:stuck)}</span>
    :reviewing => <span class="status success">{say(:reviewing)}</span>
  }
}
