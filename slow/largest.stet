// As many readers as the server takes. Run this in an empty folder, with PROGRAM, PORT and URL set
// as they are for the scripts in test/.
import ../test/harness { max_readers }
import ../test/print_run

fn main() { print_run.run(max_readers) }
