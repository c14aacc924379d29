import ./acceptance
import ./leads { Job, JobWishes, rack_names }

fn expect_true_list(job: Job) {
  expected = List.filled_by(job.plans.size, rack => {
    rows = job.rows(rack).map(row => "{row[0]}  {row[1]} -> {row[2]}  {row[3]}")
    "Rack {rack_names[rack]}\n{if rows.is_empty() { "No cables." } else { rows.join("\n") }}"
  })

  expect text(acceptance.site_in(job.text())) == expected.join("\n\n")
}

test "the list of two busy racks is the model's" {
  job = leads.busy(7)
  expect job.leads.size >= 10
  expect_true_list(job)
}

test "the list is the model's" (wishes: JobWishes) {
  set_time_limit(120s)
  expect_true_list(wishes.job().without_faults())
}

test "a cable line may be in a rack that has neither end, and a chosen offset gets a star" {
  inventory = """
    rack A height=1 depth=600
    cable C B/a:1 -> B/a:2
    rack B height=1 depth=600
    device a at=1 height=1 depth=6 width=half side=rear
      face 1 lc
      back 1 lc
    """
  expect text(acceptance.site_in(inventory)) == """
    Rack A
    No cables.

    Rack B
    C  a:1 (U1* rear) -> a:2 (U1* front)  1.0 m
    C  a:2 (U1* front) -> a:1 (U1* rear)  1.0 m
    """
}
