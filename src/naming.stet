// Decides what each spelling in the recipes counts as.
import ./cookbook { Meaning, Name }
import ./pantry { Pantry }
import ./shortening { shortened }

pub fn meanings(spellings: [Name], pantry: Pantry, is_bare: Bool) -> List<Meaning> {
  spellings.map(spelling => {
    name = if is_bare { shortened(spelling, pantry) else return :left_out } else { spelling }
    pantry.meanings.get(name.key) else :counted(name)
  })
}
