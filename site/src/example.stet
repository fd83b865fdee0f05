// A question for someone who wants to see how the swapping works before they trust it with theirs.
import ./typed_names { TypedName }

pub const subject = "Joining patients to lab_results takes 40 seconds"

pub const body = """
  Since last week this report takes 40 seconds. lab_results has about 90 million rows.

  SELECT p.surname, r.viral_load
  FROM patients p
  JOIN lab_results r ON r.patient_ref = p.id
  WHERE r.viral_load > 200
  ORDER BY r.taken_at DESC;

  We have idx_lab_results_taken, but the plan doesn't use it. Is there a better index?
  """

pub const names: List<TypedName> = [
  TypedName { text: "patients", kind: :of_table },
  TypedName { text: "lab_results", kind: :of_table },
  TypedName { text: "surname", kind: :of_column },
  TypedName { text: "viral_load", kind: :of_column },
]
