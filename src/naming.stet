// Decides what each spelling in the recipes counts as.
import ./cookbook { Meaning, Name }
import ./pantry { Pantry }

pub fn meanings(spellings: [Name], pantry: Pantry) -> List<Meaning> {
  spellings.map(name => pantry.meanings.get(name.key) else :counted(name))
}
