// Why a press of Drop or Jar did nothing, and the words that tell a person so.
import ../rules/limits { highest_powers }
import ../rules/primes { Prime, primes }
import ../rules/tank { DropRefusal }
import ./jars { JarRefusal }
import ./tools { Tool }

// Either tool needs a number and a cell. Then the tank or the jars may have a reason of their own.
pub type Refusal = no_number | outside | drop(DropRefusal) | jar(JarRefusal)

pub table reason_for(refusal: Refusal, tool: Tool) -> Text {
  :no_number              | :jar => "Choose a number for the jar first."
  :no_number              | _    => "Choose a number to drop first."
  :outside                | :jar => "Touch a cell of the tank to stand a jar below it."
  :outside                | _    => "Touch a cell of the tank to drop a number into it."
  :jar(:sticks_out)       | _    => "A jar there would stick out of the tank."
  :jar(:overlaps)         | _    => "A jar there would share a column with another."
  :drop(:wall)            | _    => "A number can't be dropped on a wall."
  :drop(:sieve)           | _    => "A number can't be dropped on a sieve."
  :drop(:too_many(prime)) | _    => too_many_of(prime)
}

fn too_many_of(prime: Prime) -> Text {
  "A cell can't hold more than {highest_powers[prime]} factors of {primes[prime]}."
}
