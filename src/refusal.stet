// Why a request wasn't carried out. A refused request changes no property's records.
pub table Refusal    | word: Str {
  bad_request        | "bad-request"
  bad_name           | "bad-name"
  bad_date           | "bad-date"
  bad_digits         | "bad-digits"
  bad_number         | "bad-number"
  property_exists    | "property-exists"
  wrong_length       | "wrong-length"
  movement_needed    | "movement-needed"
  not_lower          | "not-lower"
  denied             | "denied"
  office_only        | "office-only"
  unknown_meter      | "unknown-meter"
  meter_replaced     | "meter-replaced"
  meter_in_use       | "meter-in-use"
  old_date           | "old-date"
  future_date        | "future-date"
  already_read       | "already-read"
  nothing_to_confirm | "nothing-to-confirm"
  not_suggested      | "not-suggested"
  too_far_back       | "too-far-back"
  unknown_property   | "unknown-property"
  not_latest         | "not-latest"
  ask_office         | "ask-office"
  not_a_leak         | "not-a-leak"
}
