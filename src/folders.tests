// Looks at a folder of the simulated machine that main.tests runs the program on.
import server/scenarios { main_host }

// Each file that's in the folder, or below it, with what it holds.
pub fn files_in(folder: Str) -> Map<Text, List<u8>> {
  files = main_host().edit_disk(disk => copy disk.files)
  Map.of_pairs(files.filter_map((path, bytes) => (Text(try path.strip_prefix("{folder}/")), bytes)))
}

pub fn names_in(folder: Str) -> List<Text> { files_in(folder).keys().sorted() }

pub fn has_folder(folder: Str) -> Bool { main_host().edit_disk(disk => disk.is_folder(folder)) }
