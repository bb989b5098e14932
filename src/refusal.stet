// Why a request wasn't carried out. A refused request changes no property's records.
pub table Refusal | word: Str {
  bad_request     | "bad-request"
  bad_name        | "bad-name"
  bad_date        | "bad-date"
  bad_digits      | "bad-digits"
  bad_number      | "bad-number"
  property_exists | "property-exists"
  wrong_length    | "wrong-length"
  movement_needed | "movement-needed"
  not_lower       | "not-lower"
  denied          | "denied"
  office_only     | "office-only"
}
