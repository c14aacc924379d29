// Cables for the racks of plans.tests, and a plain model of the rules for them. Like a plan, it
// uses none of the program's own working.
import ./panel { Kind }
import ./plans { Entry, Plan, Wishes }
import ./rack { Side }

pub const rack_names: List<Text> = ["A", "B"]

// A socket, and the end of the rack that it points to.
pub data Jack { rack: Int, entry: Entry, number: Int, kind: Kind, end: Side }

pub data Lead { label: Text, from: Jack, to: Jack }

// Each cable is two positions among all the sockets.
pub data JobWishes { first: Wishes, second: Wishes, picks: List<(u16, u16)> } where picks.size <= 30

pub data Job { plans: List<Plan>, leads: List<Lead> }

// Every socket, by rack, then from the top down as the side sheet lists devices, then by number.
pub fn Job.jacks(self) -> List<Jack> {
  var jacks = List<Jack>()
  for rack, plan in @plans {
    for entry in plan.entries.sorted_by(entry => (-entry.high, entry.side is :rear, entry.left)) {
      own = Side.all.flat_map(end => entry.ports(end)
        .map(port => Jack { rack, entry, number: port.number, kind: port.kind, end }))
      jacks.extend(own.sorted_by(jack => jack.number))
    }
  }

  jacks
}

// Its cables may be faulty.
pub fn job_of(plans: [Plan], picks: [(u16, u16)]) -> Job {
  var job = Job { plans: plans.list(), leads: [] }
  jacks = job.jacks()
  if jacks.is_empty() { return job }
  for at, (from, to) in picks {
    job.leads.push(Lead {
      label: "L{at}",
      from: jacks[Int(from) % jacks.size],
      to: jacks[Int(to) % jacks.size],
    })
  }

  job
}

pub fn JobWishes.job(self) -> Job {
  job_of([plans.plan_of(@first), plans.plan_of(@second)], @picks)
}

// Two busy racks, with cables within each and between them.
pub fn busy(height: Int) -> Job {
  picks = List.filled_by(30, at => (u16(at * 7), u16(at * 11 + 3)))
  job_of([Plan { ..plans.busy(), height }, plans.busy()], picks).without_faults()
}

pub fn Lead.is_faulty(self, earlier: [Lead]) -> Bool {
  ends = [@from, @to]
  outlets = ends.count(jack => ["c13", "c19", "mains"].has(jack.kind.name))
  inlets = ends.count(jack => ["c14", "c20"].has(jack.kind.name))
  @from == @to
    or earlier.any(other => other.label == @label or ends.has(other.from) or ends.has(other.to))
    or (outlets != inlets and not ends.any(jack => jack.kind is :other))
}

pub fn Job.without_faults(self) -> Job {
  var leads = List<Lead>()
  for lead in @leads {
    if not lead.is_faulty(leads) { leads.push(lead) }
  }

  Job { plans: @plans, leads }
}

pub fn Jack.name(self, home: Int) -> Text {
  prefix = if @rack == home { "" } else { "{rack_names[@rack]}/" }
  "{prefix}{@entry.name}:{@number}"
}

// The cable lines come last, so they belong to the last rack.
pub fn Job.text(self) -> Text {
  var text = ""
  for at, plan in @plans {
    text.add(plan.text().replace("rack A ", "rack {rack_names[at]} "))
  }

  home = @plans.size - 1
  for lead in @leads {
    text.add("cable {lead.label} {lead.from.name(home)} -> {lead.to.name(home)}\n")
  }

  text
}

fn Jack.text(self, home: Int) -> Text {
  top = if @entry.high - @entry.low == 1 { "" } else { "-{@entry.high - 1}" }
  "{@name(home)} (U{@entry.low}{top} {@end.name})"
}

fn Job.length(self, a: Jack, b: Jack) -> Text {
  if a.rack != b.rack { return "between racks" }
  plan = @plans[a.rack]
  depths = [a, b].map(jack => {
    (front, rear) = plan.run(jack.entry, :side)
    if jack.end is :front { front } else { rear }
  })

  var needed = 450 + (depths[0] - depths[1]).abs(), packed = 0
  for unit in 1..=plan.height {
    is_spanned =
      [a, b].any(jack => jack.entry.low <= unit) and [a, b].any(jack => unit < jack.entry.high)
    if is_spanned { needed += 45 }
  }

  while packed < needed { packed += 500 }
  "{(F64(packed) / 1000.0).to_fixed(1)} m"
}

// The label, the near end, the far end and the length of each line of a rack's list.
pub fn Job.rows(self, rack: Int) -> List<List<Text>> {
  var rows = List<List<Text>>()
  for near in @jacks().filter(jack => jack.rack == rack) {
    lead = @leads.first_where(lead => lead.from == near or lead.to == near) else continue
    far = if lead.from == near { lead.to } else { lead.from }
    rows.push([lead.label, near.text(rack), far.text(rack), @length(near, far)])
  }

  rows
}
