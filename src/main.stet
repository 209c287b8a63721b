// The command: reads the old budget, saves the new one and prints the report.
import cli
import io
import json
import system
import time
import ./bill_plan { Refusal }
import ./fitting { TooFewCategories }
import ./grouping { MixedKinds }
import ./new_file
import ./old_budget { Flaw }
import ./old_file
import ./report

// `save` is the only code that changes a file.
claim never uses files except [files.read, save]
claim never uses save except [run]

// Moves an envelope budget to an app that resets shortfalls and allows fewer categories.
data Options {
  old_budget: cli.File,
  max_categories: CategoryLimit,  // how many categories the new app allows
  out: cli.File?,                 // where to save the new budget; without it, nothing is saved
  plan: bill_plan.Length?,        // also plan this many months of saving for the yearly bills
  skip: time.Month?,              // put nothing aside in this month of each planned year
} where skip is none or plan is not none, "--skip needs --plan"

type CategoryLimit = Int where it >= 1, "must be at least 1"

Options is cli.Cli {
  old_budget as "OLD_BUDGET",
  max_categories as "-n --max-categories N",
  out as "-o --out FILE",
  plan as "--plan N",
  skip as "--skip M"
}

fn Options.plan_request(self) -> bill_plan.Request? {
  bill_plan.Request { length: try @plan, skip: @skip }
}

table Trouble  | exit_code: u8 {
  does_not_fit | 1
  bad_input    | 2
  not_written  | 3
}

data Failure { trouble: Trouble, message: Text }

fn failure(trouble: Trouble, message: Str) -> Failure { Failure { trouble, message } }

fn convert(
  source: [u8],
  max_categories: Int,
  request: bill_plan.Request? = none,
) -> new_file.NewFile {
  claim if succeeds {
    new_file.convert(old_file.parse(source), max_categories, request) == result
  }

  new_file.convert(old_file.parse(source), max_categories, request) catch e {
    fail match e {
      json.Error(error) => failure(:bad_input, "the old budget can't be read: {error}")
      Flaw(flaw) => failure(:bad_input, flaw.message())
      Refusal(refusal) => failure(:bad_input, refusal.message())
      MixedKinds(mixed) => failure(:does_not_fit, mixed.message())
      TooFewCategories(too_few) => failure(:does_not_fit, too_few.message())
    }
  }
}

fn save(out: Path, old_budget: Path, contents: Str) {
  // The old budget is never written over, under any of its names.
  claim before io.save(path, _, _) {
    path == out and io.is_same_file(out, old_budget) returned false
  }

  // It makes one write, which is the atomic kind, and doesn't hide its failure.
  claim never uses files except [files.read, io.save]
  claim before io.save(_, bytes, durable) {
    bytes == contents.bytes and durable and not io.save called
  }

  claim if succeeds { io.save returned _ }

  is_old_budget = io.is_same_file(out, old_budget) catch e { fail failure(:not_written, "{e}") }
  if is_old_budget {
    fail failure(:bad_input, "--out names the old budget, so choose another file")
  }

  io.save(out, contents) catch e { fail failure(:not_written, "{e}") }
}

fn run(options: Options) {
  // What's saved is the conversion of the file that was named, and it goes where it was asked to.
  claim before convert(source, limit, request) {
    limit == options.max_categories
      and request?.length == options.plan
      and request?.skip == options.skip
      and any io.read(_, _) returned bytes { bytes == source }
  }

  claim before save(_, _, contents) {
    any convert(_, _, _) returned new_budget {
      any new_file.NewFile.encode(encoded) returned text {
        encoded == new_budget and text == contents
      }
    }
  }

  claim before io.read(path, _) { path == options.old_budget.path() }
  claim before save(out, old_budget, _) {
    options.out is some(asked) and out == asked.path() and old_budget == options.old_budget.path()
  }

  claim if succeeds and options.out is not none { save returned _ }

  source = io.read(options.old_budget.path()) catch e { fail failure(:bad_input, "{e}") }
  new_budget = convert(source, options.max_categories, options.plan_request())
  if options.out is some(out) {
    save(out.path(), options.old_budget.path(), new_budget.encode())
  }

  io.with_stdout(print => print(report.render(new_budget))) catch e {
    fail failure(:not_written, "the report is incomplete: {e}")
  }
}

fn main() -> u8 {
  claim save.calls.size <= 1

  options = cli.read<Options>("rebudget") catch e { return cli.report(e) }
  run(options) catch e {
    return io.report(e.trouble.exit_code, "rebudget: {system.unquoted_line(e.message)}")
  }

  0
}
