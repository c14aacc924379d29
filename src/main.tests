// These tests run the real main on a simulated machine.
import server/scenarios { CommandResult, main_host, read_file, run_command, write_file }

fn with_inventory(text: Str, scene: fn()) {
  scenarios.run(main, autostart: false, files: [("in", text)], scene)
}

const fitting = """
  rack A height=4 depth=600
  device left  at=1 height=1 width=half align=left  depth=300
  device right at=1 height=1 width=half align=right depth=200
  device power at=1 height=2 depth=100 side=rear
  """

const clashing = """
  rack A height=4 depth=600
  device server at=1 height=3 depth=550
  device tall   at=4 height=2 depth=50 side=rear
  device power  at=2 height=2 depth=100 side=rear
  device modem  at=3 height=1 depth=50 width=third
  rack B height=4 depth=300
  device deep at=1 height=1 depth=301
  """

const clash_messages = """
  racksheets: line 3: 'tall' needs U4-5, but rack 'A' ends at U4
  racksheets: line 4: 'power' clashes with 'server' (line 2) at U2-3: their widths overlap by 450 mm, and their depths add up to 650 mm in a rack of 600 mm
  racksheets: line 5: 'modem' clashes with 'server' (line 2) at U3: their widths overlap by 150 mm, and both are mounted at the front
  racksheets: line 7: 'deep' is 301 mm deep, but rack 'B' has 300 mm

  """

const fitting_report = """
  Rack A: 2U occupied + 2U free = 4U
  Usable depth  Units  Height  Width       Mount from
        600 mm  U3-4       2U  full width  either side
        500 mm  U2         1U  full width  front

  """

test "check accepts devices that share a level, and lists what's free" with scenarios {
  with_inventory(fitting, () => {
    expect run_command("check in") == CommandResult { stdout: fitting_report }
  })
}

test "check lists the room behind shallow devices, and says when there's none" with scenarios {
  inventory = """
    rack A height=2 depth=600
    device a height=2 width=half depth=300
    device b at=1 height=2 width=half align=right depth=300
    rack B height=1 depth=600
    device c at=1 height=1 depth=600
    """
  expected = """
    Rack A: 2U occupied + 0U free = 2U
    Placed 'a' at U1-2, left half
    Usable depth  Units  Height  Width       Mount from
          300 mm  U1-2       2U  full width  rear

    Rack B: 1U occupied + 0U free = 1U
    No free space.

    """
  with_inventory(inventory, () => { expect run_command("check in").stdout == expected })
}

test "check names every clash in every rack" with scenarios {
  with_inventory(clashing, () => {
    expect run_command("check in") == CommandResult { exit_code: 1, stderr: clash_messages }
  })
}

test "an empty inventory, a missing one and a wrong command" with scenarios {
  with_inventory("# nothing yet", () => {
    expect run_command("check in")
      == CommandResult { exit_code: 1, stderr: "racksheets: line 1: the inventory has no rack\n" }
    expect run_command("check x")
      == CommandResult { exit_code: 2, stderr: "racksheets: \"x\": no such file or folder\n" }
    expect run_command("paint in").exit_code == 2
    expect run_command("--help").stdout.contains("usage")
  })
}

test "draw saves each view of each rack" with scenarios {
  with_inventory("{fitting}\nrack R&D/2 height=1 depth=300", () => {
    names = "a-front.svg\na-rear.svg\na-side.svg\nr-d-2-front.svg\nr-d-2-rear.svg\nr-d-2-side.svg\n"
    expect run_command("draw in --out new/sheets --paper a4") == CommandResult { stdout: names }
    svg = read_file("new/sheets/r-d-2-rear.svg") else panic("no sheet")
    expect svg.contains(`width="210mm"`) and svg.contains(">R&amp;D/2</text>")
  })
}

test "a mistake of form is reported at its line, and nothing is saved" with scenarios {
  with_inventory("{fitting}\nrack B", () => {
    expect run_command("draw in -o out")
      == CommandResult { exit_code: 1, stderr: "racksheets: line 5: height= is missing\n" }
    expect read_file("out/a-front.svg") is none
  })
}

test "each file has the view that its name says, of its own rack" with scenarios {
  with_inventory("{fitting}\nrack B height=1 depth=300", () => {
    expect run_command("draw in -o out").exit_code == 0
    for rack in ["A", "B"] {
      for view in ["front", "rear", "side"] {
        svg = read_file("out/{rack.lower_ascii()}-{view}.svg") else panic("no sheet")
        expect svg.contains("<title>{rack}, {view} view</title>")
      }
    }
  })
}

test "draw saves nothing if any rack has a clash" with scenarios {
  with_inventory("{clashing}\nrack C height=1 depth=300", () => {
    expect run_command("draw in -o out") == CommandResult { exit_code: 1, stderr: clash_messages }
    expect read_file("out/c-front.svg") is none
  })
}

test "two racks can't have the same file names" with scenarios {
  with_inventory("rack Row-A height=1 depth=300\nrack row a height=2 depth=300", () => {
    stderr =
      "racksheets: line 2: rack 'row a' would have the same file names as the rack on line 1\n"
    expect run_command("draw in -o out") == CommandResult { exit_code: 1, stderr }
  })
}

test "racks whose names differ in an accent or a numeral get their own files" with scenarios {
  (first, second) = each(("①", "②"), ("ⅰ", "ⅱ"), ("कि", "की"), ("ตู้", "ตู"))
  with_inventory("rack {first} height=1 depth=300\nrack {second} height=1 depth=300", () => {
    expect run_command("draw in -o out").exit_code == 0
    expect [first, second].all(name => read_file("out/{name}-front.svg") is not none)
  })
}

test "draw says so if it can't save" with scenarios {
  with_inventory(fitting, () => {
    write_file("out", "a file, not a folder")
    ran = run_command("draw in -o out")
    expect ran.exit_code == 3 and ran.stderr.starts_with("racksheets: the sheets are incomplete: ")
  })
}

test "draw points out sheets that a rack no longer has, and leaves them alone" with scenarios {
  with_inventory(fitting, () => {
    expect run_command("draw in -o out").exit_code == 0
    for name in ["a-rear-2.svg", "a-rear-old.svg", "b-rear-2.svg"] {
      write_file("out/{name}", "old")
    }

    ran = run_command("draw in -o out")
    expect ran.exit_code == 0
    expect ran.stderr
      == "racksheets: a-rear-2.svg is left from an earlier run, and is out of date\n"
    expect read_file("out/a-rear-2.svg") == "old"
  })
}

test "patch lists each cable from both ends, in the order of the devices" with scenarios {
  inventory = """
    rack A height=12 depth=800
    cable C1 sw:1 -> host:3
    device host height=2 depth=720
      face 2 usb
      back 2 rj45, 2 c14
    device pdu at=12 height=1 depth=100 side=rear
      face 4 c13
    device sw at=12 height=1 depth=300 order=columns
      face 6 rj45
      face 6 rj45
      back 1 c14
    cable PW1 pdu:2 -> sw:13
    cable PW2 host:5 -> pdu:1
    cable C2 sw:10 -> A/host:4
    """
  stdout = """
    Rack A
    C1  sw:1 (U12 front) -> host:3 (U1-2* rear)  2.0 m
    C2  sw:10 (U12 front) -> host:4 (U1-2* rear)  2.0 m
    PW1  sw:13 (U12 rear) -> pdu:2 (U12 rear)  1.0 m
    PW2  pdu:1 (U12 rear) -> host:5 (U1-2* rear)  1.5 m
    PW1  pdu:2 (U12 rear) -> sw:13 (U12 rear)  1.0 m
    C1  host:3 (U1-2* rear) -> sw:1 (U12 front)  2.0 m
    C2  host:4 (U1-2* rear) -> sw:10 (U12 front)  2.0 m
    PW2  host:5 (U1-2* rear) -> pdu:1 (U12 rear)  1.5 m

    """
  with_inventory(inventory, () => { expect run_command("patch in") == CommandResult { stdout } })
}

test "patch spells out ranges, and names the rack of a far end" with scenarios {
  inventory = """
    rack Comms A height=6 depth=600
    device Patch floor 1 at=6 height=1 depth=90
      face 12 rj45
    device sw at=5 height=1 depth=300
      face 8 rj45, 2 sfp
    cable P Patch floor 1:5-7 -> sw:1-3
    cable UP sw:9-10 -> Wall B/sw:5-6  # the uplinks

    rack Spare height=4 depth=600

    rack Wall B height=4 depth=400
    device sw at=2 height=1 depth=200 side=rear
      face 4 rj45, 2 lc
    """
  stdout = """
    Rack Comms A
    P-5  Patch floor 1:5 (U6 front) -> sw:1 (U5 front)  1.0 m
    P-6  Patch floor 1:6 (U6 front) -> sw:2 (U5 front)  1.0 m
    P-7  Patch floor 1:7 (U6 front) -> sw:3 (U5 front)  1.0 m
    P-5  sw:1 (U5 front) -> Patch floor 1:5 (U6 front)  1.0 m
    P-6  sw:2 (U5 front) -> Patch floor 1:6 (U6 front)  1.0 m
    P-7  sw:3 (U5 front) -> Patch floor 1:7 (U6 front)  1.0 m
    UP-9  sw:9 (U5 front) -> Wall B/sw:5 (U2 rear)  between racks
    UP-10  sw:10 (U5 front) -> Wall B/sw:6 (U2 rear)  between racks

    Rack Spare
    No cables.

    Rack Wall B
    UP-9  sw:5 (U2 rear) -> Comms A/sw:9 (U5 front)  between racks
    UP-10  sw:6 (U2 rear) -> Comms A/sw:10 (U5 front)  between racks

    """
  with_inventory(inventory, () => { expect run_command("patch in") == CommandResult { stdout } })
}

test "a length is rounded up to a half metre, and one that's exact is left alone" with scenarios {
  inventory = """
    rack A height=4 depth=800
    device a at=4 height=1 depth=460
      face 3 rj45
      back 1 other
    device b at=3 height=1 depth=461
      face 1 c14
      back 1 console
    cable loop a:2 -> a:3
    cable exact a:4 -> b:1
    cable over a:1 -> b:2
    """
  stdout = """
    Rack A
    over  a:1 (U4 front) -> b:2 (U3 rear)  1.5 m
    loop  a:2 (U4 front) -> a:3 (U4 front)  0.5 m
    loop  a:3 (U4 front) -> a:2 (U4 front)  0.5 m
    exact  a:4 (U4 rear) -> b:1 (U3 front)  1.0 m
    exact  b:1 (U3 front) -> a:4 (U4 rear)  1.0 m
    over  b:2 (U3 rear) -> a:1 (U4 front)  1.5 m

    """
  with_inventory(inventory, () => { expect run_command("patch in") == CommandResult { stdout } })
}

fn expect_refused(inventory: Str, messages: [Str]) {
  stderr = messages.map(message => "racksheets: {message}\n").join("")
  with_inventory(inventory, () => {
    for command in ["check in", "patch in", "draw in --out sheets"] {
      expect run_command(command) == CommandResult { exit_code: 1, stderr }
    }

    expect read_file("sheets/a-front.svg") is none
  })
}

test "every command refuses a socket that's booked twice" with scenarios {
  inventory = """
    rack A height=4 depth=600
    device panel at=4 height=1 depth=90
      face 8 rj45
    device sw at=3 height=1 depth=300
      face 8 rj45
    cable P panel:1-4 -> sw:5-8
    cable X panel:8 -> sw:7
    """
  expect_refused(inventory, ["line 7: cable 'X': sw:7 already has cable 'P-3' (line 6)"])
}

test "every command refuses a cable between two outlets" with scenarios {
  inventory = """
    rack A height=4 depth=600
    device ups at=1 height=2 depth=500
      back 2 c19, 1 c20
    device pdu at=4 height=1 depth=100 side=rear
      face 4 c13
      back 1 c20
    cable FEED ups:1 -> pdu:4
    """
  expect_refused(inventory, [
    "line 7: cable 'FEED': ups:1 (c19) can't join pdu:4 (c13), since power goes from an outlet to an inlet",
  ])
}

test "every command refuses a name that fits two devices" with scenarios {
  inventory = """
    rack A height=4 depth=600
    device panel at=4 height=1 depth=90
      face 8 rj45
    device sw at=3 height=1 depth=300
      face 8 rj45
    device sw at=2 height=1 depth=300
      face 8 rj45
    cable WHICH panel:1 -> sw:1
    """
  expect_refused(inventory, [
    "line 8: cable 'WHICH': 'sw' fits more than one device, on lines 4, 6",
  ])
}

test "every command refuses a missing socket, along with a clash" with scenarios {
  inventory = """
    rack A height=4 depth=600
    device panel at=4 height=1 depth=90
      face 8 rj45
    device sw at=3 height=1 depth=300
      face 8 rj45
    device shelf at=3 height=1 depth=200
    cable NINTH panel:1 -> sw:9
    """
  expect_refused(inventory, [
    "line 6: 'shelf' clashes with 'sw' (line 4) at U3: their widths overlap by 450 mm, and both are mounted at the front",
    "line 7: cable 'NINTH': 'sw' has no socket 9, only 1-8",
  ])
}

test "check prints the same with cables as without" with scenarios {
  with_inventory("{fitting}\nface 1 c13, 1 c14\ncable C power:1 -> power:2", () => {
    expect run_command("check in") == CommandResult { stdout: fitting_report }
  })
}

test "draw saves a patch sheet for each rack with a cable end" with scenarios {
  inventory = """
    rack A height=4 depth=600
    device panel at=4 height=1 depth=90
      face 8 rj45
    device sw at=3 height=1 depth=300
      face 8 rj45
    cable C1 panel:1 -> C/far:1
    rack B height=2 depth=600
    rack C height=2 depth=600
    device far at=1 height=1 depth=200
      face 2 rj45
    """
  stdout = "a-front.svg\na-rear.svg\na-side.svg\na-patch.svg\nb-front.svg\nb-rear.svg\nb-side.svg\nc-front.svg\nc-rear.svg\nc-side.svg\nc-patch.svg\n"
  with_inventory(inventory, () => {
    expect run_command("draw in --out sheets") == CommandResult { stdout }
    svg = read_file("sheets/c-patch.svg") else panic("no sheet")
    expect svg.contains("<title>C, patch list</title>") and svg.contains(">A/panel:1 (U4 front)<")
  })
}

test "draw points out patch sheets that a rack no longer has, even its first" with scenarios {
  with_inventory("{fitting}\nface 2 lc\ncable C power:1 -> power:2", () => {
    expect run_command("draw in -o out").exit_code == 0
    for name in ["a-patch-2.svg", "a-patch-front.svg", "b-patch.svg"] {
      write_file("out/{name}", "old")
    }

    second = "racksheets: a-patch-2.svg is left from an earlier run, and is out of date\n"
    expect run_command("draw in -o out").stderr == second
    write_file("in", fitting)
    expect run_command("draw in -o out").stderr
      == "{second}racksheets: a-patch.svg is left from an earlier run, and is out of date\n"
    expect read_file("out/a-patch.svg") is not none
  })
}

test "patch uses the numbers that start at face-from" with scenarios {
  inventory = """
    rack A height=6 depth=600
    device panel at=6 height=1 depth=90 face-from=25
      face 24 rj45
    device sw at=5 height=1 depth=300 order=columns face-from=0
      face 4 rj45
      face 4 rj45
      back 1 c14
    device pdu at=1 height=1 depth=100 side=rear
      face 4 c13
    cable P sw:0-1 -> panel:47-48
    cable Q panel:25 -> sw:7
    cable PW pdu:1 -> sw:8
    """
  stdout = """
    Rack A
    Q  panel:25 (U6 front) -> sw:7 (U5 front)  1.0 m
    P-0  panel:47 (U6 front) -> sw:0 (U5 front)  1.0 m
    P-1  panel:48 (U6 front) -> sw:1 (U5 front)  1.0 m
    P-0  sw:0 (U5 front) -> panel:47 (U6 front)  1.0 m
    P-1  sw:1 (U5 front) -> panel:48 (U6 front)  1.0 m
    Q  sw:7 (U5 front) -> panel:25 (U6 front)  1.0 m
    PW  sw:8 (U5 rear) -> pdu:1 (U1 rear)  1.0 m
    PW  pdu:1 (U1 rear) -> sw:8 (U5 rear)  1.0 m

    """
  with_inventory(inventory, () => { expect run_command("patch in") == CommandResult { stdout } })
}

test "every command refuses socket 8 of a switch that counts eight from 0" with scenarios {
  inventory = """
    rack A height=4 depth=600
    device panel at=4 height=1 depth=90
      face 8 rj45
    device sw at=3 height=1 depth=300 face-from=0
      face 8 rj45
    cable C1 panel:8 -> sw:8
    """
  expect_refused(inventory, ["line 6: cable 'C1': 'sw' has no socket 8, only 0-7"])
}

test "patch takes a device's sockets by number, even if the back's are lower" with scenarios {
  inventory = """
    rack A height=4 depth=800
    device sw at=4 height=1 depth=300
      face 8 rj45, 1 usb
    device pdu at=4 height=1 depth=100 side=rear
      face 4 c13
    device host at=1 height=2 depth=720 face-from=101 back-from=1
      face 2 usb
      back 2 rj45, 1 c14
    cable KEY host:101 -> sw:9
    cable NET host:1 -> sw:1
    cable PW host:3 -> pdu:2
    """
  stdout = """
    Rack A
    NET  sw:1 (U4 front) -> host:1 (U1-2 rear)  1.5 m
    KEY  sw:9 (U4 front) -> host:101 (U1-2 front)  1.0 m
    PW  pdu:2 (U4 rear) -> host:3 (U1-2 rear)  1.0 m
    NET  host:1 (U1-2 rear) -> sw:1 (U4 front)  1.5 m
    PW  host:3 (U1-2 rear) -> pdu:2 (U4 rear)  1.0 m
    KEY  host:101 (U1-2 front) -> sw:9 (U4 front)  1.0 m

    """
  with_inventory(inventory, () => { expect run_command("patch in") == CommandResult { stdout } })
}

test "numbers go past 9999, and a bare panel may have a first number" with scenarios {
  inventory = """
    rack A height=4 depth=600
    device kvm at=4 height=1 depth=500 face-from=0
      back 2 vga
    device tray at=3 height=1 depth=200 side=rear face-from=9999 back-from=5
      face 2 vga
    cable V tray:9999-10000 -> kvm:0-1
    """
  stdout = """
    Rack A
    V-9999  kvm:0 (U4 rear) -> tray:9999 (U3 rear)  1.0 m
    V-10000  kvm:1 (U4 rear) -> tray:10000 (U3 rear)  1.0 m
    V-9999  tray:9999 (U3 rear) -> kvm:0 (U4 rear)  1.0 m
    V-10000  tray:10000 (U3 rear) -> kvm:1 (U4 rear)  1.0 m

    """
  with_inventory(inventory, () => { expect run_command("patch in") == CommandResult { stdout } })
}

test "every command refuses a socket in the gap between a device's numbers" with scenarios {
  inventory = """
    rack A height=4 depth=600
    device pdu at=4 height=1 depth=100 side=rear
      face 4 c13
    device sw at=3 height=1 depth=300 back-from=101
      face 8 rj45
      back 2 c14
    cable PW pdu:1 -> sw:9
    """
  expect_refused(inventory, ["line 7: cable 'PW': 'sw' has no socket 9, only 1-8 and 101-102"])
}

test "every command refuses a first number over 9999" with scenarios {
  inventory = """
    rack A height=4 depth=600
    device sw at=3 height=1 depth=300 face-from=0 back-from=10000
      face 8 rj45
      back 2 c14
    """
  expect_refused(inventory, [
    "line 2: back-from must be a whole number from 0 to 9999, not '10000'",
  ])
}

test "every command refuses a number that's on both panels, along with a clash" with scenarios {
  inventory = """
    rack A height=4 depth=800
    device host at=1 height=2 depth=720 back-from=1
      face 2 usb
      back 4 rj45
    device shelf at=2 height=1 depth=200
    """
  expect_refused(inventory, [
    "line 5: 'shelf' clashes with 'host' (line 2) at U2: their widths overlap by 450 mm, and both are mounted at the front",
    "line 2: 'host' would have 1-2 on both its face and its back. Change face-from or back-from",
  ])
}

fn inventory_refusal(name: Str) -> CommandResult {
  stderr = "racksheets: the sheet {name} would replace the inventory, so nothing was saved\n"
  CommandResult { exit_code: 3, stderr }
}

test "draw saves no sheet if a later rack's would replace the inventory" with scenarios {
  inventory = "rack A height=2 depth=600\nrack B height=4 depth=800\n"
  scenarios.run(main, autostart: false, files: [("job/b-side.svg", inventory)], () => {
    expect run_command("draw job/b-side.svg --out ./job") == inventory_refusal("b-side.svg")
    expect read_file("job/b-side.svg") == inventory and read_file("job/a-front.svg") is none
    expect run_command("check job/b-side.svg").stdout.starts_with("Rack A: 0U occupied + 2U free")
  })
}

test "draw replaces a mere copy of the inventory that has its name" with scenarios {
  inventory = "rack A height=4 depth=600\n"
  files = [("a-side.svg", inventory), ("sheets/a-side.svg", inventory)]
  scenarios.run(main, autostart: false, files: files.map(x => (x.0, x.1.bytes)), () => {
    expect run_command("draw a-side.svg --out sheets")
      == CommandResult { stdout: "a-front.svg\na-rear.svg\na-side.svg\n" }
    expect read_file("a-side.svg") == inventory
    expect read_file("sheets/a-side.svg")?.contains("<svg") == true
  })
}

// It has a second sheet of its front view and a patch sheet, and it isn't the first rack.
const two_racks = """
  rack A height=1 depth=600
  rack Row B height=42 depth=600
  device a height=1 depth=90
    face 300 lc
  cable C a:1 -> a:2
  """

test "draw leaves the inventory alone, whatever it's called and however it's reached"
    with scenarios {
  names = [
    "a-front", "a-rear", "a-side", "row-b-front", "row-b-front-2", "row-b-rear", "row-b-side",
    "row-b-patch",
  ].map(name => "{name}.svg")
  name = each(names + ["a-front-2.svg", "a-patch.svg", "b-side.svg", "A-side.svg", "racks.txt"])
  (path, out) =
    each(("job/", "job"), ("./job/", "job/"), ("job/../job/", "/here/job"), ("/here/job/", "job/."))
  scenarios.run(main, autostart: false, files: [("job/{name}", two_racks)], () => {
    ran = run_command("draw {path}{name} --out {out} --paper a4")
    expect read_file("job/{name}") == two_racks
    if names.has(name) {
      expect ran == inventory_refusal(name)
      expect names.all(other => other == name or read_file("job/{other}") is none)
    } else {
      expect ran.exit_code == 0 and ran.stdout == names.join("\n") + "\n"
    }
  })
}

test "draw leaves the inventory alone on a disk that ignores case" with scenarios {
  scenarios.run(main, autostart: false, files: [("A-Side.SVG", fitting)], () => {
    main_host().edit_disk(disk => { disk.ignores_case = true })
    expect run_command("draw A-Side.SVG --out .") == inventory_refusal("a-side.svg")
    expect read_file("A-Side.SVG") == fitting and read_file("a-front.svg") is none
  })
}

test "every command gives both faults of a device that's too deep and too high" with scenarios {
  expect_refused("rack A height=4 depth=600\ndevice s at=4 height=2 depth=700\n", [
    "line 2: 's' is 700 mm deep, but rack 'A' has 600 mm",
    "line 2: 's' needs U4-5, but rack 'A' ends at U4",
  ])
}

test "a device whose align is left open gets both faults too" with scenarios {
  expect_refused(
    "rack A height=6 depth=600\ndevice ups at=5 height=3 depth=601 width=half side=rear\n",
    [
      "line 2: 'ups' is 601 mm deep, but rack 'A' has 600 mm",
      "line 2: 'ups' needs U5-7, but rack 'A' ends at U6",
    ],
  )
}

test "check says where it put each device whose place was left open" with scenarios {
  inventory = """
    rack Comms A height=6 depth=600
    device server at=1 height=2 depth=500
    device pdu height=1 depth=100 side=rear
    device modem height=1 depth=160 width=third align=center
    device fw-a at=4 height=1 depth=240 width=half
    device fw-b at=4 height=1 depth=240 width=half align=left
    """
  stdout = """
    Rack Comms A: 4U occupied + 2U free = 6U
    Placed 'pdu' at U1, full width
    Placed 'modem' at U3, middle third
    Placed 'fw-a' at U4, right half
    Usable depth  Units  Height  Width         Mount from
          600 mm  U5-6       2U  full width    either side
          600 mm  U3         1U  left third    either side
          600 mm  U3         1U  right third   either side
          440 mm  U3         1U  middle third  rear
          360 mm  U4         1U  full width    rear
          100 mm  U2         1U  full width    rear

    """
  with_inventory(inventory, () => { expect run_command("check in") == CommandResult { stdout } })
}

test "check reads a file from Windows, and lists no room between two devices" with scenarios {
  lines = [
    "\u{feff}# Upstairs",
    "rack A height=1U depth=1000mm",
    "device Shelf #2 height=1U depth=50mm # by the door",
    "device pdu at=1U height=1 depth=50 side=rear",
  ]
  stdout =
    "Rack A: 1U occupied + 0U free = 1U\nPlaced 'Shelf #2' at U1, full width\nNo free space.\n"
  with_inventory(lines.join("\r\n") + "\r\n", () => {
    expect run_command("check in") == CommandResult { stdout }
  })
}

test "every command refuses two devices that are a millimetre too deep together" with scenarios {
  inventory = """
    rack A height=4 depth=600
    device server at=1 height=2 depth=500
    device pdu at=2 height=1 depth=101 side=rear
    """
  expect_refused(inventory, [
    "line 3: 'pdu' clashes with 'server' (line 2) at U2: their widths overlap by 450 mm, and their depths add up to 601 mm in a rack of 600 mm",
  ])
}

test "every command refuses a third half-width device at one level" with scenarios {
  devices = ["a", "b", "c"].map(name => "device fw-{name} at=2 height=1 depth=240 width=half\n")
  expect_refused("rack A height=4 depth=600\n{devices.join("")}", [
    "line 4: 'fw-c' (1U, 225 mm wide, 240 mm deep) finds no room at U2 beside 'fw-a' (line 2), 'fw-b' (line 3). If they can all fit, give each an align",
  ])
}

test "draw names a view's second sheet before the next view" with scenarios {
  chassis = "device chassis at=1 height=8 depth=400\n{"face 24 rj45\n".repeat(16)}"
  stdout = "büro-2-front.svg\nbüro-2-front-2.svg\nbüro-2-rear.svg\nbüro-2-side.svg\n"
  with_inventory("rack Büro/2 height=10 depth=600\n{chassis}", () => {
    expect run_command("draw in --out sheets --paper letter") == CommandResult { stdout }
  })
}

test "draw points out the sheet after the last of a long patch list" with scenarios {
  inventory = """
    rack A height=4 depth=600
    device panel at=4 height=1 depth=90
      face 24 rj45
      face 24 rj45
    device sw at=3 height=1 depth=300
      face 24 rj45
      face 24 rj45
    cable P panel:1-48 -> sw:1-48
    """
  files = [("in", inventory), ("sheets/a-patch-4.svg", "old\n")]
  scenarios.run(main, autostart: false, files: files.map(x => (x.0, x.1.bytes)), () => {
    expect run_command("draw in --out sheets --paper letter") == CommandResult {
      stdout: "a-front.svg\na-rear.svg\na-side.svg\na-patch.svg\na-patch-2.svg\na-patch-3.svg\n",
      stderr: "racksheets: a-patch-4.svg is left from an earlier run, and is out of date\n",
    }
  })
}

test "draw says so if the inventory is missing" with scenarios {
  stderr = "racksheets: \"missing.txt\": no such file or folder\n"
  with_inventory(fitting, () => {
    expect run_command("draw missing.txt --out sheets") == CommandResult { exit_code: 2, stderr }
  })
}
