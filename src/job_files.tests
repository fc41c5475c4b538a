// The folders in which other modules' tests keep a job's files.

pub fn here() -> io.Folder { io.Folder.open_to_edit(".") }

pub fn job_folder() -> io.Folder { io.Folder.open_to_edit("job") }
