// Runs test/large_maps.stet at full size, which takes minutes, and then on a map of over 2 GiB.
// Give it PROGRAM, PORT and URL, as a script in test/ has, and run it in an empty folder.
import /test/large_maps { Trial }

fn main() {
  largest = Trial { lines: 1_200_000, memory_mib: none, name_size: 400 }
  large_maps.run_all(large_maps.trials(scale: 10) + [largest])
}
