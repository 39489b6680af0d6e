// Scales whose names differ only by zeros in front.
import tasks
import server/scenarios { anonymous }
import ../fixtures { header }
import ../main { with_server }
import ./helpers {
  bad_log_message, men_counted, men_figures, readings, tally_of, upload, upload_id,
  uploads_recorded, withdraw,
}

with scenarios

fn expect_look_alikes(lines: Str, name: Str, other: Str) {
  expect bad_log_message(header + lines)
    == "scale {name} looks like scale {other}, so restore its name, or choose another if it's a "
      + "different scale"
}

test "a spreadsheet's copy of a log, whose scale has lost or gained zeros, isn't counted again" {
  with_server(() => {
    a = upload_id(readings(1, 20, "M", ["80.0"], scale: "007"))
    for name in ["7", "0007"] {
      expect_look_alikes(readings(1, 20, "M", ["80.0"], scale: name), name, "007")
    }

    expect men_figures() == ["20", "80.00", "10", "null"]

    expect withdraw(a) == (20, 0, 0)
    expect tally_of(upload(readings(1, 20, "M", ["80.0"], scale: "7"))) == (20, 0, 0)
    expect_look_alikes("08,1,M,80.0\n8,2,M,80.0\n", "8", "08")
    expect tally_of(upload("70,1,M,80.0\nG7,1,M,80.0\nG007,1,M,80.0\n")) == (3, 0, 0)
  })
}

test "when leads upload look-alikes at once, only one is counted" {
  with_server(() => {
    names = ["7", "07", "007"]
    replies = simulate(
      only: [],
      () => tasks.map(names, name => upload(readings(1, 2, "M", ["80.0"], scale: name))),
    )
    expect replies.map(reply => reply.status()).sorted() == [201, 400, 400]
    expect men_counted() == 2 and uploads_recorded() == 1
  })
}

// The program wrote these before it refused look-alikes. They hold two uploads of readings 1 to 20,
// all men at 80.0, from scale 007 and then from scale 7.
const data_with_look_alikes = embed "../../test/look_alikes/"

test "look-alikes that were both counted stay, and can be added to, but not joined by a third" {
  with_server(data_with_look_alikes, () => {
    expect men_counted() == 40
    sevens = anonymous().get("/uploads").text_at("uploads.0.id")
    both = upload("007,21,M,80.0\n7,21,M,80.0\n")
    expect both.status() == 201 and tally_of(both) == (2, 0, 0)
    expect_look_alikes("07,22,M,80.0\n", "07", "007")

    // Once a name has no weighings left, it can't come back.
    expect withdraw(sevens) == (20, 0, 0) and withdraw(both.text_at("id")) == (2, 0, 0)
    expect_look_alikes("7,22,M,80.0\n", "7", "007")
  })
}

// There are few names, so that look-alikes often meet. The last stem is too long for an Int.
type Few = Int where 0 <= it <= 3
data Name { zeros: Few, stem: Few }
data Named { name: Name, number: Few }

// A step sends a log of two readings, and may then withdraw an upload.
data NamedStep { log: [Named; 2], withdrawn: Few? }

fn Name.text(self) -> Text {
  "0".repeat(@zeros) + ["0", "7", "7G", "7" + "0".repeat(60)][@stem]
}

fn Name.looks_like(self, other: Name) -> Bool {
  @stem != 2 and @stem == other.stem and @zeros != other.zeros
}

fn Named.is_valid(self) -> Bool { @number != 3 }

fn Named.text(self) -> Text {
  "{@name.text()},{@number},M,{if @is_valid() { "80.0" } else { "800.0" }}\n"
}

test "a log is refused just if it brings in a look-alike, so no weighing is counted under two" (
  steps: [NamedStep; 10],
) {
  with_server(() => {
    var standing = List<(Text, List<Named>)>()
    for step in steps {
      (counted, valid) = (standing.flat_map(it => it.1), step.log.filter(it => it.is_valid()))
      brings_look_alike = valid.any(new => {
        not counted.any(it => it.name == new.name)
          and (counted + valid).any(it => it.name.looks_like(new.name))
      })

      lines = step.log[0].text() + step.log[1].text()
      if brings_look_alike {
        _ = bad_log_message(header + lines)
      } else {
        standing.push((upload_id(lines), valid))
      }

      if step.withdrawn is some(pick) and pick < standing.size {
        _ = withdraw(standing.remove(pick).0)
      }

      weighings = standing.flat_map(it => it.1).map(it => {
        (it.name.stem, if it.name.stem == 2 { it.name.zeros } else { 0 }, it.number)
      })

      expect men_counted() == Set.of(weighings).size
    }
  })
}
