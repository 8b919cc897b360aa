// Pieces that show a note.
import ../../src/access { Status }

pub view StatusBadge(status: Status) {
  match status {
    :waiting => <span class="badge">"Waiting"</span>
    :approved => <span class="badge success">"Approved"</span>
    :sent_back(_) => <span class="badge warning">"Sent back"</span>
  }
}
