// The command line. Only this module reads files or prints.
import cli
import cores
import io
import system
import ./board { Board, found_name, noisiest_name }
import ./listing
import ./noise { Sampler }
import ./places { Invalid, Table }
import ./report { Study }
import ./search { Findings }
import ./simulation { Simulation, Version }
import ./trial { Runs }

// Shows what protective noise, and making the totals agree, does to small places.
data Options { command: Command }

type Command =
  | report(table: cli.File, board: cli.File, ReportOptions)  // compare the board's settings
  | tables(table: cli.File, board: cli.File, TablesOptions)  // print simulated tables as CSV

data ReportOptions {
  runs: Runs = 10_000,  // how many tables to simulate for each setting
  seed: Int = 1,        // the same seed gives the same report
  towns: Size = 10,     // how many of the most inflated towns to list
  plain: Bool,          // make one table at a time, without SIMD
}

data TablesOptions {
  setting: Text,   // the board's setting to simulate
  runs: Runs = 1,  // how many tables to print
  seed: Int = 1,   // the same seed gives the same tables
  plain: Bool,     // make one table at a time, without SIMD
}

Options is cli.Cli { command as "COMMAND" }
ReportOptions is cli.Cli
TablesOptions is cli.Cli { setting as "--setting NAME" }

fn read_file<T: Owned>(file: cli.File, parse: fn(take Text) -> T fails Invalid) -> T {
  text = io.read_text(file.path()) catch e { fail Invalid { message: "{e}" } }
  parse(text) catch e { fail Invalid { message: "{file.path()}: {e.message}" } }
}

fn read_inputs(table_file: cli.File, board_file: cli.File) -> (Table, Board) {
  table = read_file(table_file, (take text) => places.parse(text))
  rules = read_file(board_file, (take text) => board.parse(text, table))
  (table, rules)
}

fn print_report(table: Table, rules: Board, findings: Findings?, options: ReportOptions) {
  claim if succeeds {
    any Study.report(study, shown) returned text {
      identical(study.board, rules) and identical(shown, findings) and io.printed() == text.bytes
    }
  }

  // The study is of this table and these options.
  claim before Study.new(asked) {
    identical(asked.table, table)
      and (asked.seed, asked.runs) == (options.seed, options.runs)
      and asked.listed_towns == options.towns
      and (asked.version is :plain) == options.plain
  }

  simulation = Simulation {
    table,
    board: rules,
    version: version(options.plain),
    seed: options.seed,
    runs: options.runs,
    listed_towns: options.towns,
  }

  text = Study(simulation).report(findings)
  io.with_stdout(add => add(text))
}

// The samplers are those of the setting that was named, and the seed and runs are those asked for.
spec fn is_asked_for(
  options: TablesOptions,
  rules: Board,
  samplers: [Sampler],
  seed: Int,
  runs: Int,
) -> Bool {
  seed == options.seed and runs == options.runs and any setting in rules.settings {
    setting.name == options.setting and trial.are_samplers_of(samplers, setting)
  }
}

fn print_tables(table: Table, rules: Board, options: TablesOptions) {
  claim before listing.write_plain_tables(listed, its_samplers, its_seed, its_runs, _) {
    identical(listed, table) and is_asked_for(options, rules, its_samplers, its_seed, its_runs)
  }

  claim before listing.write_tables(listed, its_samplers, its_seed, its_runs, _) {
    identical(listed, table) and is_asked_for(options, rules, its_samplers, its_seed, its_runs)
  }

  setting = rules.settings.first_where(each => each.name == options.setting)
    else fail Invalid { message: "the board has no setting named {options.setting}" }
  (samplers, seed, runs) = (trial.samplers_of(setting), options.seed, options.runs)
  if options.plain {
    io.with_stdout(add => listing.write_plain_tables(table, samplers, seed, runs, add))
  } else {
    listing.write_tables(table, samplers, seed, runs, rows => io.with_stdout(add => add(rows)))
  }
}

fn version(is_plain: Bool) -> Version {
  if is_plain { :plain } else { :simd(cores.count()) }
}

fn run(command: Command) {
  // With --plain, and only then, the search uses the plain version.
  claim before search.run(_, _, its_version) {
    (its_version is :plain) == match command {
      :report(_, _, options) => options.plain
      :tables(_, _, options) => options.plain
    }
  }

  // Rule 8: the report is that of the board as it was read, with the search's settings added.
  claim before print_report(studied, its_rules, its_findings, _) {
    any read_inputs(_, _) returned inputs {
      identical(studied, inputs.0)
        and search.run(inputs.0, inputs.1, _) returned its_findings
        and search.with_findings(inputs.1, its_findings) returned its_rules
    }
  }

  match command {
    :report(table_file, board_file, options) => {
      (table, rules) = read_inputs(table_file, board_file)
      findings = search.run(table, rules, version(options.plain))
      print_report(table, search.with_findings(rules, findings), findings, options)
    }
    :tables(table_file, board_file, options) => {
      (table, rules) = read_inputs(table_file, board_file)
      needs_search = options.setting == found_name or options.setting == noisiest_name
      findings = if needs_search { search.run(table, rules, version(options.plain)) } else { none }
      print_tables(table, search.with_findings(rules, findings), options)
    }
  }
}

fn main() -> u8 {
  options = cli.read<Options>("privacy-noise") catch e { return cli.report(e) }
  run(options.command) catch failure {
    return match failure {
      Invalid(e) => io.report(2, "privacy-noise: {system.unquoted_line(e.message)}")
      io.Error(e) => io.report(3, "privacy-noise: the output is incomplete: {e}")
    }
  }

  0
}
