// The racksheets command. This is the only module that reads, prints or saves anything.
import cli
import file_details
import io
import system
import ./page { Paper }
import ./patch
import ./placement { Refusal }
import ./report
import ./sheets
import ./site { Site }

// Nothing is saved unless the whole inventory was accepted, and no file is changed in any other
// way.
claim before io.save(_, _, _) { placement.site_in returned _ }
claim before io.make_folders(_, _) { placement.site_in returned _ }
claim never uses files except [files.read, io.save, io.make_folders]

// Draws front, rear and side views of equipment racks, down to each socket.
type Command =
  | check(inventory: cli.File)              // name any clashes, or list the free spaces
  | patch(inventory: cli.File)              // list each rack's cables, with their lengths
  | draw(inventory: cli.File, DrawOptions)  // save each rack's sheets as SVG files

data DrawOptions {
  out: cli.File,       // the folder to save them in
  paper: Paper = :a3,  // the size that they'll be printed at
}

Command is cli.Cli
DrawOptions is cli.Cli { out as "-o --out FOLDER", paper as "--paper" }

data Unreadable { cause: io.Error }
data WouldReplaceInventory { file_name: Text }

fn complain(message: Str) { Log.line("racksheets: {system.unquoted_line(message)}") }

fn read_site(inventory: Path) -> Site {
  text = io.read_text(inventory) catch cause { fail Unreadable { cause } }
  placement.site_in(text)
}

// Console.print would end the program at a closed pipe, and leave old sheets among the new.
fn announce(file_name: Str) {
  io.write_stdout("{file_name}\n") catch io.Error { reason: :closed, .. } {}
}

// Where a sheet goes. Fails if that's the inventory.
fn sheet_path(folder: Path, file_name: Str, inventory: Path) -> Path {
  path: Path = "{folder}/{file_name}"
  if io.is_same_file(path, inventory) { fail WouldReplaceInventory { file_name } }
  path
}

// A link isn't followed here, since it may lead somewhere that the program can't go.
fn may_be_inventory(file: Path, inventory: Path) -> Bool {
  file_details.metadata(file, follow: false)?.kind == :link or io.is_same_file(file, inventory)
}

fn save_sheets(site: Site, inventory: Path, folder: Path, paper: Paper) {
  io.make_folders(folder)
  earlier = io.list_names(folder)

  // Every sheet's path is tried before the first is saved. That means laying them all out twice, so
  // it's skipped if no SVG file here could be the inventory.
  pictures = earlier.filter(name => name.lower_ascii().ends_with(".svg"))
  if pictures.any(name => may_be_inventory("{folder}/{name}", inventory)) {
    for at in 0..site.racks.size {
      for sheet in sheets.draw(site, at, paper) {
        _ = sheet_path(folder, sheet.file_name, inventory)
      }
    }
  }

  for at, rack in site.racks {
    var saved = Set<Text>()
    for sheet in sheets.draw(site, at, paper) {
      io.save(sheet_path(folder, sheet.file_name, inventory), sheet.drawing.svg())
      announce(sheet.file_name)
      _ = saved.add(sheet.file_name)
    }

    // A rack may need fewer sheets than it did, and an old one mustn't be printed with the rest.
    for name in earlier {
      if sheets.is_sheet_name(rack, name) and not saved.has(name) {
        complain("{name} is left from an earlier run, and is out of date")
      }
    }
  }
}

fn run(command: Command) {
  // Only draw saves anything, and never to a path that leads to its inventory.
  claim before io.save(target, _, _) {
    command is :draw(inventory, _) and io.is_same_file(target, inventory.path()) returned false
  }

  match command {
    :check(inventory) => {
      reports = read_site(inventory.path()).racks.map(rack => report.text(rack))
      Console.print(reports.join("\n").trim_end())
    }
    :patch(inventory) => Console.print(patch.text(read_site(inventory.path())))
    :draw(inventory, options) =>
      save_sheets(read_site(inventory.path()), inventory.path(), options.out.path(), options.paper)
  }
}

fn main() -> u8 {
  command = cli.read<Command>("racksheets") catch e { return cli.report(e) }
  run(command) catch failure {
    match failure {
      Refusal(refusal) => {
        for problem in refusal.problems { complain("line {problem.line}: {problem.message}") }
        return 1
      }
      Unreadable(unreadable) => {
        complain("{unreadable.cause}")
        return 2
      }
      WouldReplaceInventory(sheet) => {
        complain("the sheet {sheet.file_name} would replace the inventory, so nothing was saved")
        return 3
      }
      io.Error(cause) => {
        complain("the sheets are incomplete: {cause}")
        return 3
      }
    }
  }

  0
}
