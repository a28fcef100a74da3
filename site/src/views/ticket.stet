// A made-up ticket, which is stamped once it's been routed.
import avatar { Avatar }
import icons { Icon }
import ../rules/names { Name }
import ../rules/tickets { Ticket }
import ../rules/verdict { Verdict }

pub table verdict_label(verdict: Verdict) -> Str {
  :right    => "Routed"
  :habit    => "Old habit"
  :unknown  => "Not learned yet"
  :too_slow => "Out of time"
}

pub view TicketCard(ticket: Ticket, company: Name, verdict: Verdict? = none) {
  <article class="paper ticket" aria-label="Ticket">
    <small class="serial">"TICKET {ticket.wording.number}"</small>
    <h2>{ticket.subject()}</h2>
    <p>{ticket.body(company)}</p>
    if ticket.detail is not none or not ticket.ruled_out.is_empty() { <Details ticket={ticket}/> }
    <footer>
      <Avatar name={ticket.wording.sender}/>
      <span>{ticket.wording.sender} <small>"formerly of {company.text}"</small></span>
    </footer>
    if verdict is some(given) {
      <span class="stamp tone-{given.name}">{verdict_label(given)}</span>
    }
  </article>
}

view Details(ticket: Ticket) {
  <ul class="details" aria-label="Details">
    if ticket.detail is some(detail) {
      <li class="confirmed"><Icon name={icons.check}/>"Confirmed: {detail.text}"</li>
    }
    if not ticket.ruled_out.is_empty() {
      <li class="ruled-out">
        <Icon name={icons.x}/>
        <b>"Not the case: "</b>
        for i, phrase in ticket.ruled_out key i {
          <span>
            {phrase.text} if i + 1 < ticket.ruled_out.size { <b>" ·"</b> }
          </span> " "
        }
      </li>
    }
  </ul>
}
