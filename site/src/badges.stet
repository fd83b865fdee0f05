// A ticket's status and urgency. Color is kept for what needs the reader's attention.
import ../../share/terms { Side, Status, Urgency }

pub view StatusBadge(status: Status, reader: Side) {
  <span
    class="badge"
    class.success={reader is :customer and status is :answered}
    class.warning={reader is :support and status is :needs_reply}
    class.primary={reader is :customer and status is :needs_reply}
  >
    if reader is :customer { "{status.for_customer}" } else { "{status.for_staff}" }
  </span>
}

pub view UrgencyBadge(urgency: Urgency) {
  <span class="status" class.danger={urgency is :urgent} class.muted={urgency is :low}>
    {urgency.label}
  </span>
}
