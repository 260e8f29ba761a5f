// Which records an update builds on.
import codec
import xxh
import server/scenarios { read_file_bytes, run_command, write_file }
import ../record { pixels_version }
import ./machine { expect_fresh_frames, files_in, grays, with_no_files }
import ./shots { render_shot, update_shot, with_shot, write_still_shot }

test "with no usable record, update renders everything" with scenarios {
  with_shot(() => {
    if each(false, true) { write_file("out/render.record", "junk") }
    expect run_command("update shot/a.comp --out out --dry-run").stdout.contains("(100.0%)")
    expect update_shot().starts_with("The folder has no usable record, so everything is rendered.")
    expect_fresh_frames()
  })
}

fn saved_record() -> List<u8> { read_file_bytes("out/render.record") else panic("no record") }

test "a record whose copy of a source was changed can't hide that change" with scenarios {
  with_shot(() => {
    render_shot()
    write_file("out/render.record", saved_record().replace("255 100", "255 101"))
    write_file("shot/dot1.pgm", "P2 1 1 255 101")
    expect update_shot().starts_with("The folder has no usable record, so everything is rendered.")
    expect_fresh_frames()
  })
}

// This was saved for the still shot at `pixels_version` 1. Users' folders have records like it.
const kept_record = "83d802944f2feaeb025a2a51820b9f4f285a2a51820b9f4f28582573697a65203278310a6672"
  + "616d657320312d320a61203d20736f7572636520612e70676d0a6245612e70676d51503220322031203235352031"
  + "302032300a74d13fe477701960"

test "an update keeps the frames of an earlier release that rendered them the same" with scenarios {
  with_no_files(() => {
    write_still_shot("1-2")
    for name in ["0001.ppm", "0002.ppm"] {
      write_file("out/{name}", concat(["P6\n2 1\n255\n", [10, 10, 10, 20, 20, 20]]))
    }

    write_file("out/render.record", codec.from_hex(kept_record) else panic("it's hex"))
    saved = files_in("out")
    printed = run_command("update s.comp --out out").stdout
    expect printed.starts_with("No source has changed.\n\nNo output is affected.")
    expect files_in("out") == saved
  })
}

// An earlier release saved this for the shot below, whose PAM it read one sample out of place.
const earlier_record = "83d802944f2feaeb0121e6300d1b8d8367581e73697a65203278310a6672616d657320310a"
  + "61203d20736f7572636520616241615831503720574944544820322048454947485420312044455054482031204d"
  + "415856414c2032353520454e44484452200a6120972232a3a5c88cf0"

test "an update doesn't keep frames that an earlier release rendered differently" with scenarios {
  with_no_files(() => {
    write_file("shot/a.comp", "size 2x1\nframes 1\na = source a")
    write_file("shot/a", "P7 WIDTH 2 HEIGHT 1 DEPTH 1 MAXVAL 255 ENDHDR \na ")
    write_file("out/0001.ppm", "P6\n2 1\n255\n\n\n\naaa")
    write_file("out/render.record", codec.from_hex(earlier_record) else panic("it's hex"))
    printed = update_shot()
    expect grays("out/0001.ppm") == [97, 32]
    expect printed.starts_with("The folder has no usable record, so everything is rendered.")
  })
}

// An earlier release saved this for the shot below, when its source was "P5 3 1 255\r\nAB ".
const misread_record = "83d802944f2feaeb0116bd836e44cafb34581e73697a65203378310a6672616d65732031"
  + "0a61203d20736f7572636520616241614f503520332031203235350d0a41422009f297131941e3b1"

test "frames from a source that was misread are redone once it's mended" with scenarios {
  with_no_files(() => {
    write_file("shot/a.comp", "size 3x1\nframes 1\na = source a")
    write_file("shot/a", "P5 3 1 255\nAB ")
    write_file("out/0001.ppm", "P6\n3 1\n255\n\n\n\nAAABBB")
    write_file("out/render.record", codec.from_hex(misread_record) else panic("it's hex"))
    expect run_command("update shot/a.comp --out out").exit_code == 0
    expect grays("out/0001.ppm") == [65, 66, 32]
  })
}

// If this fails, frames that were already rendered may differ from fresh ones. Raise the version,
// and only then put in the new digest.
test "the pixels only change along with their version" with scenarios {
  with_no_files(() => {
    noise = List.filled_by(256, i => u8((i * i * 7 + i / 3) % 256))
    pam = "P7\nWIDTH 8\nHEIGHT 8\nDEPTH 4\nMAXVAL 255\nTUPLTYPE RGB_ALPHA\nENDHDR\n"
    write_file("shot/paint.pam", concat([pam, noise]))
    write_file("shot/deep.ppm", concat(["P6 7 6 65535\n", noise[..252]]))
    write_file("shot/plain.pgm", "P2 3 2 7  0 1 2  4 6 7")
    write_file("shot/spaced.pam", "P7 WIDTH 2 HEIGHT 1 DEPTH 1 MAXVAL 255 ENDHDR \na ")
    write_file(
      "shot/a.comp",
      """
        size 8x8
        frames 1-4
        paint = source paint.pam
        deep = source deep.ppm
        plain = source plain.pgm
        spaced = source spaced.pam
        soft = blur paint by 1
        cut = mask soft by deep
        back = layer cut over deep
        chips = layer spaced over plain
        slid = shift chips by 1,2 moving 1,1
        held = hold slid frames 2-4 every 2
        out = layer held over back
        """,
    )
    render_shot()
    saved = files_in("out")
    digest = xxh.xxh64([1, 2, 3, 4].flat_map(frame => saved["000{frame}.ppm"]))
    expect (pixels_version, digest) == (1, 17735011179984540007)
  })
}
