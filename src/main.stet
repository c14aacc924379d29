// The racksheets command. This is the only module that reads, prints or saves anything.
import cli
import file_details
import io
import system
import ./acceptance
import ./inventory { Refusal }
import ./page { Paper }
import ./patch
import ./rack { Rack }
import ./report
import ./sheets { Sheet }
import ./site { Site }

// Nothing is saved unless the whole inventory was accepted, and no file is changed in any other
// way.
claim before io.save(_, _, _) { acceptance.site_in returned _ }
claim before io.make_folders(_, _) { acceptance.site_in returned _ }
claim never uses files except [files.read, io.save, io.make_folders]

// Draws front, rear and side views of equipment racks, down to each socket.
type Command =
  | check(inventory: cli.File)              // name any clashes, or list the free spaces
  | patch(inventory: cli.File)              // list each rack's cables, with their lengths
  | draw(inventory: cli.File, DrawOptions)  // save each rack's sheets as SVG files

data DrawOptions {
  out: cli.File,       // the folder to save them in
  paper: Paper = :a3,  // the size that they'll be printed at
}

Command is cli.Cli
DrawOptions is cli.Cli { out as "-o --out FOLDER", paper as "--paper" }

data Unreadable { cause: io.Error }
data WouldReplaceInventory { file_name: Text }

fn complain(message: Str) { Log.line("racksheets: {system.unquoted_line(message)}") }

fn read_site(inventory: Path) -> Site {
  text = io.read_text(inventory) catch cause { fail Unreadable { cause } }
  acceptance.site_in(text)
}

// Console.print would end the program at a closed pipe, and leave old sheets among the new.
fn announce(file_name: Str) {
  io.write_stdout("{file_name}\n") catch io.Error { reason: :closed, .. } {}
}

fn sheet_path(folder: Path, file_name: Str) -> Path { "{folder}/{file_name}" }

fn refuse_if_inventory(path: Path, file_name: Str, inventory: Path) {
  if io.is_same_file(path, inventory) { fail WouldReplaceInventory { file_name } }
}

// A link isn't followed here, since it may lead somewhere that the program can't go.
fn may_be_inventory(file: Path, inventory: Path) -> Bool {
  file_details.metadata(file, follow: false)?.kind == :link or io.is_same_file(file, inventory)
}

// Fails if any sheet would replace the inventory. Finding the sheets' names means laying them all
// out an extra time, so that's skipped if none of the `earlier` SVG files could be the inventory.
fn guard_inventory(site: Site, paper: Paper, folder: Path, earlier: [Text], inventory: Path) {
  pictures = earlier.filter(name => name.lower_ascii().ends_with(".svg"))
  if not pictures.any(name => may_be_inventory(sheet_path(folder, name), inventory)) { return }
  for at in 0..site.racks.size {
    for sheet in sheets.draw(site, at, paper) {
      refuse_if_inventory(sheet_path(folder, sheet.file_name), sheet.file_name, inventory)
    }
  }
}

// The path is checked again just before the save, which is what the claim in `run` rests on.
fn save_sheet(sheet: Sheet, folder: Path, inventory: Path) {
  path = sheet_path(folder, sheet.file_name)
  refuse_if_inventory(path, sheet.file_name, inventory)
  io.save(path, sheet.drawing.svg())
  announce(sheet.file_name)
}

// A rack may need fewer sheets than it did, and an old one mustn't be printed with the rest.
fn warn_of_old_sheets(rack: Rack, saved: [Sheet], earlier: [Text]) {
  saved_names = Set.of(saved.map(sheet => sheet.file_name))
  for name in earlier {
    if sheets.is_sheet_name(rack, name) and not saved_names.has(name) {
      complain("{name} is left from an earlier run, and is out of date")
    }
  }
}

fn save_sheets(site: Site, inventory: Path, folder: Path, paper: Paper) {
  io.make_folders(folder)
  earlier = io.list_names(folder)
  guard_inventory(site, paper, folder, earlier, inventory)
  for at, rack in site.racks {
    drawn = sheets.draw(site, at, paper)
    for sheet in drawn { save_sheet(sheet, folder, inventory) }
    warn_of_old_sheets(rack, drawn, earlier)
  }
}

fn run(command: Command) {
  // Only draw saves anything, and never to a path that leads to its inventory.
  claim before io.save(target, _, _) {
    command is :draw(inventory, _) and io.is_same_file(target, inventory.path()) returned false
  }

  match command {
    :check(inventory) => {
      reports = read_site(inventory.path()).racks.map(rack => report.text(rack))
      Console.print(reports.join("\n").trim_end())
    }
    :patch(inventory) => Console.print(patch.text(read_site(inventory.path())))
    :draw(inventory, options) =>
      save_sheets(read_site(inventory.path()), inventory.path(), options.out.path(), options.paper)
  }
}

fn main() -> u8 {
  command = cli.read<Command>("racksheets") catch e { return cli.report(e) }
  run(command) catch failure {
    match failure {
      Refusal(refusal) => {
        for problem in refusal.problems { complain("line {problem.line}: {problem.message}") }
        return 1
      }
      Unreadable(unreadable) => {
        complain("{unreadable.cause}")
        return 2
      }
      WouldReplaceInventory(sheet) => {
        complain("the sheet {sheet.file_name} would replace the inventory, so nothing was saved")
        return 3
      }
      io.Error(cause) => {
        complain("the sheets are incomplete: {cause}")
        return 3
      }
    }
  }

  0
}
