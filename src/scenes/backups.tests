// README.md's way to back up the data and restore it.
import server/scenarios { main_host, send_sigterm, start }
import ./samples { frozen_five }
import ./steps { hire, with_staff }

with scenarios

fn copy_data_to(folder: Str) {
  main_host().edit_disk(disk => {
    for path, bytes in copy disk.files {
      if path.strip_prefix("data/") is some(name) { disk.files["{folder}/{name}"] = bytes }
    }
  })
}

test "an audit goes on from a copy of the data that was made after a clean stop" {
  with_staff((sue, ann, _) => {
    (audit, cy) = (frozen_five(sue), hire(sue, "cy"))
    audit.review_all(ann)
    audit.rework_each(ann, [("C1", 20_000)])
    first = audit.close()
    expect audit.recheck(["cy"]).status() == 200

    send_sigterm()
    copy_data_to("restored")
    start(["DATA=restored"])

    expect audit.report(round: 1).body == first.body
    audit.rework_each(cy, [("C1", 20_000)])
    second = audit.close()
    expect second.int_at("round") == 2 and second.text_at("verdict") == "sufficient"
    expect second.int_at("overpaid.estimate_cents") == 10_000
  })
}
