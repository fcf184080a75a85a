// Sorts files into kinds that tend to compress alike. It goes by the name, which costs no reading.

pub table Kind  | extensions: Str {
  text          | "txt md rtf tex eml mbox ics vcf htm html css js c h cpp cs java py go rs sh ps1"
  data          | "csv tsv json xml log sql yaml yml toml ini cfg conf svg dxf"
  old_office    | "doc xls ppt vsd pub msg one"
  zipped_office | "docx docm xlsx xlsm xlsb pptx vsdx odt ods odp odg epub pages numbers"
  pdf           | "pdf"
  photo         | "jpg jpeg png gif webp heic avif"
  raw_image     | "bmp tif tiff psd dng cr2 nef ppm"
  media         | "mp3 m4a aac ogg opus flac wma mp4 m4v mov avi mkv webm wmv mpg"
  raw_sound     | "wav aif aiff"
  archive       | "zip gz tgz bz2 xz zst 7z rar cab jar deb rpm msi"
  database      | "db sqlite mdb accdb mdf ldf dbf pst ost qbw"
  disk_image    | "iso img vhd vhdx vmdk vdi qcow2 dmg tar bak"
  program       | "exe dll so dylib a o lib class pyc"
  other         | ""
}

const by_extension = Map.of_pairs(Kind.all.flat_map(kind => {
  kind.extensions.words().map(extension => ("{extension}", kind))
}))

pub fn of_path(path: Str) -> Kind {
  (_, some(extension)) = path.cut_last('.') else return :other
  by_extension.get(extension.lower_ascii()) else :other
}

test of_path {
  "notes.txt"         => :text
  "Scans/Page 1.JPG"  => :photo
  "backup.tar.gz"     => :archive
  "reports.zip/index" => :other
  "txt"               => :other
  "odd."              => :other
}

test "no extension has two kinds" {
  expect by_extension.size == Kind.all.sum(kind => kind.extensions.words().count())
}
