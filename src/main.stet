// scrf FOLDER COMMAND
//
// Reads the command line, runs the command on the record file, and picks the exit code.
import cli
import io
import system
import ./backup
import ./backup_file { BackupFailure, OldFile }
import ./batch
import ./catalog { Refusal }
import ./create { create }
import ./damage { Damage }
import ./directory { Id }
import ./hard_links { HardLinked }
import ./report { report }
import ./restore { RestoreRefusal, Skip, restore }
import ./sizes { AllowedSizes, PageSize, format_sizes, max_page_size }
import ./store { Records, Store }

// Keeps small values under permanent identifiers, in cells whose sizes are tuned to the data.
data Options { folder: cli.File, command: Command }

type Command =
  | create(Create)                    // make an empty record file
  | put(value: Text?)                 // store a value, or standard input, and print its identifier
  | get(id: Id)                       // print a record's value
  | replace(id: Id, value: Text?)     // give a record a new value, or standard input
  | delete(id: Id)                    // remove a record
  | batch(Batch)                      // answer a request on each line of standard input
  | report                            // print the wasted bytes for each cell size
  | tune(Tune)                        // choose the sizes that pad the records least, and print them
  | migrate(Migrate)                  // move records into the chosen sizes, and close the gaps
  | checkpoint                        // write the journal's values to the pages now, and empty it
  | check                             // read every value, and name those that are damaged
  | backup(file: cli.File, Backup)    // save every record in a file, and print their number
  | restore(file: cli.File, Restore)  // make a record file from a backup, and count its records

data Create {
  page_size: PageSize = 4096,  // the bytes in a page, which is also the longest value
  sizes: AllowedSizes = 16,    // how many cell sizes a tuning may choose
}

data Batch {
  backups: cli.File?,  // the folder that `backup NAME` writes to
}

data Tune {
  sizes: AllowedSizes?,  // how many to choose, now and from now on
}

data Migrate {
  pages: Size?,  // stop after emptying this many pages
}

data Backup {
  replace: Bool,  // let a file that has the name give way to the new backup
}

data Restore {
  page_size: PageSize?,  // the bytes in a page, in place of the backup's
  sizes: AllowedSizes?,  // how many cell sizes to choose, in place of the backup's
  skip: Skip = 0,        // how many identifiers to leave unused, after the backup's
}

Options is cli.Cli { folder as "FOLDER", command as "COMMAND" }
Create is cli.Cli { page_size as "--page-size BYTES", sizes as "--sizes N" }
Batch is cli.Cli { backups as "--backups DIR" }
Tune is cli.Cli { sizes as "--sizes N" }
Migrate is cli.Cli { pages as "--pages N" }
Backup is cli.Cli { replace as "--replace" }

Restore is cli.Cli {
  page_size as "--page-size N", sizes as "--sizes N", skip as "--skip N"
}

data DamagedValues { damaged: List<Id> }

// Of standard input, it reads just enough to tell that a value is too long for any page.
fn read_value(argument: Text?) -> List<u8> {
  if argument is some(text) { return system.raw_name_bytes(text) }
  var input = io.stdin()
  _ = input.fill(max_page_size + 1)
  copy input.buffered()
}

// Opens the record file, and commits what `work` does to it.
fn change<T: Owned, E>(folder: Path, work: fn(edit Store) -> T fails E) -> T {
  var store = Store.open(folder)

  // This comes first, so that its failure isn't blamed on a change that was committed.
  store.checkpoint_if_due()
  answer = work(edit store)
  store.commit()
  answer
}

// Returns what to print. Input is read before the file is locked, and output is printed after it's
// unlocked, so that one command can be piped into another.
fn run(folder: Path, command: Command) -> List<u8> {
  // A batch asks line by line.
  claim before backup.save(_, _, chosen) {
    chosen is :keep or command is :batch(_) or (command is :backup(_, asked) and asked.replace)
  }

  match command {
    :create(options) => create(folder, options.page_size, options.sizes)
    :put(argument) => {
      value = read_value(argument)
      id = change(folder, (edit store) => store.put(value))
      return "{id}\n".into_bytes()
    }
    :get(id) => return Records.open(folder).get(id)
    :replace(id, argument) => {
      value = read_value(argument)
      change(folder, (edit store) => store.replace(id, value))
    }
    :delete(id) => change(folder, (edit store) => store.delete(id))
    :batch(options) => {
      errors = batch.serve(folder, options.backups?.path())
      if errors != batch.Errors {} { fail errors }
    }
    :report => return report(Records.open(folder)).into_bytes()
    :tune(tune) => {
      sizes = change(folder, (edit store) => store.tune(tune.sizes))
      return "{format_sizes(sizes)}\n".into_bytes()
    }
    :migrate(migrate) => {
      progress = change(folder, (edit store) => store.migrate(migrate.pages))
      return "{progress}\n".into_bytes()
    }
    :checkpoint => change(folder, (edit store) => store.checkpoint())
    :check => {
      damaged = Records.open(folder).find_damaged()
      if not damaged.is_empty() { fail DamagedValues { damaged } }
    }
    :backup(file, options) => {
      old_file: OldFile = if options.replace { :replace } else { :keep }

      // Unlike a batch, this has no last check. It saves the records that its turn began with.
      count = backup.save(Records.open(folder), file.path(), old_file, () => {})
      return "{count}\n".into_bytes()
    }
    :restore(file, options) => {
      count = restore(folder, file.path(), options.page_size, options.sizes, options.skip)
      return "{count}\n".into_bytes()
    }
  }

  []
}

fn main() -> u8 {
  options = cli.read<Options>("scrf") catch e { return cli.report(e) }
  io.write_stdout(run(options.folder.path(), options.command)) catch e {
    return match e {
      Refusal(refusal) => io.report(1, "scrf: {refusal}")
      RestoreRefusal(refusal) => io.report(1, "scrf: {refusal}")
      io.Error(error) => io.report(3, "scrf: {error}")
      HardLinked(linked) => io.report(3, "scrf: {linked}")
      BackupFailure(failure) =>
        io.report(if failure is :unwritable(_) { 3 } else { 1 }, "scrf: {failure}")
      Damage(damage) => io.report(4, "scrf: {damage}")
      batch.Errors(errors) => {
        count = (errors.refused + errors.damaged).with_noun("request", "requests")
        io.report(
          if errors.damaged > 0 { 4 } else { 1 },
          "scrf: {system.unquoted_line(count)} failed",
        )
      }
      DamagedValues(found) => {
        for id in found.damaged { io.print_error("scrf: {Damage.bad_value(id)}") }
        4
      }
    }
  }

  0
}
