// A run on text keys, from their files to the trials.
import cores
import ./choices { Choices }
import ./folded { Folded }
import ./folds { Folding }
import ./model
import ./reading { Files, InputFile }
import ./texts { TextMisses, Texts }
import ./trials { Trial }

pub type TextInput {
  pub readonly stored: Texts,
  pub readonly absent: TextMisses,
  pub readonly each_fold: List<Folded>,
  pub readonly warnings: List<Text>,
}

pub fn try_all(files: Files, ignore_case: Bool, choices: Choices) -> (TextInput, List<Trial>) {
  (stored, about_keys) = files.keys.read_texts(ignore_case)
  (absent, about_misses) = choose_misses(files.misses, stored)
  warnings = [about_keys, about_misses].filter_map(warning => warning)
  sizes = choices.sizes(stored.distinct.size)
  family = choices.text_family()
  mean_length = stored.lengths().mean
  var each_fold = List<Folded>()
  for fold in Set.of(family.filter_map(name => name.fold)) {
    folding = Folding { fold, mean_length, ignore_case: stored.ignore_case }
    each_fold.push(Folded.of(folding, stored, absent.list))
  }

  all = folded.run_all(each_fold, sizes, family, choices.probing_orders(), cores.count())
  (TextInput { stored, absent, each_fold, warnings }, all)
}

// Returns the misses, and any warning about their file.
fn choose_misses(file: InputFile?, stored: Texts) -> (TextMisses, Text?) {
  claim if succeeds { model.are_absent(result.0.list, stored.distinct.keys()) }
  claim if succeeds { texts.are_normalized(result.0.list, stored.ignore_case) }
  claim if succeeds { result.0.list.size > 0 }

  given = file else return (texts.made_up_misses(stored), none)
  (wanted, warning) = given.read_texts(stored.ignore_case)
  absent = texts.given_misses(stored, wanted)
  if absent.list.is_empty() { fail given.no_misses() }
  (absent, warning)
}

// The numbers that a trial's table was given.
pub fn TextInput.numbers_for(self, trial: Trial) -> read Folded {
  @each_fold.first_where(numbers => numbers.folding == trial.combination.folding)
    else panic("each trial is of one of the folds")
}
