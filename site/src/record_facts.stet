// How a crew member's record looks, wherever it's shown.
import ../../share/crew_terms { Availability, Record }
import ../../share/utc

// These go inside a `<dl>`.
pub view RecordFacts(record: Record) {
  <div><dt>"Hired"</dt><dd>{utc.date(record.hired)}</dd></div>
  <div><dt>"Status"</dt><dd><AvailabilityStatus availability={record.availability}/></dd></div>
  <div>
    <dt>"Qualified on"</dt>
    <dd class="row">
      if record.qualifications.is_empty() { "Nothing yet" }
      for held in record.qualifications { <span class="badge">{held.label()}</span> }
    </dd>
  </div>
}

pub view AvailabilityStatus(availability: Availability) {
  <span
    class="status"
    class.success={availability is :volunteering}
    class.warning={availability is :on_leave}
  >
    {availability.label}
  </span>
}
