// A few keys, such as a sentinel, that lack the others' low bits.
import server/scenarios { run_command }
import ../main { csv_rows, with_tool }
import ../samples { seq }

test "a sentinel doesn't make a bad table pass" with scenarios {
  with_tool(() => {
    expect csv_rows("--probing linear --limit 2 --hash low-bits", seq(0, 8, 1272) + "-1\n") == """
      low-bits,linear,256,1,161,481,5,20000,88706,7,fails
      low-bits,linear,512,1,161,289,3,20000,49629,5,fails
      low-bits,linear,1024,1,161,193,2,20000,33859,4,recommended
      """
  })
}

test "one key in 100 is odd, however often it's repeated" with scenarios {
  with_tool(() => {
    pages = "-1\n" + seq(4096, 4096, 99 * 4096) + "-1\n0xffffffffffffffff\n"
    expect csv_rows("--probing linear --limit 3 --slots 512", pages) == """
      low-bits,linear,512,1,100,4951,99,20000,1111154,101,fails
      shift-12,linear,512,2,100,100,1,20000,119494,100,fails
      xor-shift-16,linear,512,3,100,4786,94,20000,1032294,101,fails
      xor-shift-32,linear,512,3,100,5050,100,20000,1116297,101,fails
      add-rotate-7,linear,512,3,100,358,7,20000,88759,8,fails
      add-rotate-56,linear,512,3,100,4951,99,20000,1105010,100,fails
      multiply-low,linear,512,4,100,4951,99,20000,1106377,100,fails
      multiply-top,linear,512,4,100,100,1,20000,27365,2,recommended
      multiply-rotate,linear,512,5,100,330,9,20000,35299,10,fails
      multiply-fold,linear,512,6,100,100,1,20000,22616,3,passes
      xor-multiply,linear,512,6,100,100,1,20000,27565,3,passes
      murmur,linear,512,13,100,110,2,20000,24750,6,passes
      """
  })
}

test "one key in 99 isn't odd, however often the others are repeated" with scenarios {
  with_tool(() => {
    pages = seq(4096, 4096, 98 * 4096) + "-1\n4096\n8192\n"
    expect csv_rows("--probing linear --limit 3 --slots 512", pages) == """
      low-bits,linear,512,1,99,4852,98,20000,1079285,100,fails
      shift-4,linear,512,2,99,2451,49,20000,557257,51,fails
      xor-shift-16,linear,512,3,99,4692,99,20000,1026367,100,fails
      xor-shift-32,linear,512,3,99,4950,99,20000,1084434,100,fails
      add-rotate-7,linear,512,3,99,351,7,20000,68201,8,fails
      add-rotate-56,linear,512,3,99,4852,98,20000,1064007,99,fails
      multiply-low,linear,512,4,99,4852,98,20000,676435,99,fails
      multiply-top,linear,512,4,99,99,1,20000,24752,2,recommended
      multiply-rotate,linear,512,5,99,321,9,20000,81637,10,fails
      multiply-fold,linear,512,6,99,99,1,20000,25030,3,passes
      xor-multiply,linear,512,6,99,99,1,20000,24836,3,passes
      murmur,linear,512,13,99,108,2,20000,25563,6,passes
      """
  })
}

test "odd keys can be anywhere, and the shared bits needn't be zero" with scenarios {
  with_tool(() => {
    records = seq(1000, 48, 5752) + "1\n" + seq(5800, 48, 10456) + "-2\n"
    expect csv_rows("--probing linear --limit 3 --slots 1024", records) == """
      low-bits,linear,1024,1,200,410,4,20000,54945,5,recommended
      shift-4,linear,1024,2,200,200,1,20000,21914,3,passes
      xor-shift-16,linear,1024,3,200,411,4,20000,54924,5,passes
      xor-shift-32,linear,1024,3,200,411,4,20000,54858,5,passes
      add-rotate-7,linear,1024,3,200,244,2,20000,30038,3,passes
      add-rotate-56,linear,1024,3,200,410,4,20000,54920,5,passes
      multiply-low,linear,1024,4,200,410,4,20000,54765,5,passes
      multiply-top,linear,1024,4,200,200,1,20000,22010,3,passes
      multiply-rotate,linear,1024,5,200,432,4,20000,48910,6,passes
      multiply-fold,linear,1024,6,200,207,3,20000,24008,5,passes
      xor-multiply,linear,1024,6,200,200,1,20000,21970,3,passes
      murmur,linear,1024,13,200,222,3,20000,25126,6,passes
      """
  })
}

test "with --misses, an odd key neither changes the shift nor misses" with scenarios {
  with_tool(() => {
    scenarios.write_file("absent", "-1\n-2\n32\n7680\n7744\n16384\n")
    expect csv_rows(
      "--probing linear --limit 3 --slots 256 --misses absent",
      seq(0, 64, 7616) + "-1\n",
    ) == """
      low-bits,linear,256,1,121,1861,30,5,95,31,fails
      shift-6,linear,256,2,121,121,1,5,366,122,fails
      xor-shift-16,linear,256,3,121,1891,31,5,127,32,fails
      xor-shift-32,linear,256,3,121,1891,31,5,127,32,fails
      add-rotate-7,linear,256,3,121,121,1,5,6,2,recommended
      add-rotate-56,linear,256,3,121,1861,30,5,95,31,fails
      multiply-low,linear,256,4,121,1861,30,5,103,31,fails
      multiply-top,linear,256,4,121,125,2,5,6,2,passes
      multiply-rotate,linear,256,5,121,122,2,5,9,3,passes
      multiply-fold,linear,256,6,121,131,2,5,9,4,passes
      xor-multiply,linear,256,6,121,125,2,5,9,3,passes
      murmur,linear,256,13,121,185,8,5,15,7,passes
      """
  })
}

test "the report counts the odd keys, if there are any" with scenarios {
  with_tool(() => {
    (command, aligned) = ("--hash murmur --probing linear --slots 256", seq(0, 8, 784))
    expect run_command(command, input: aligned + "-1\n").stdout.starts_with("""
      Keys:   100 distinct (0 repeats ignored), from -1 to 784
      Odd:    1 of them, left out of the pattern (shared low bits: 3)
      Misses: 20,000 made up (10,000 like your keys, 10,000 random)
      """)
    expect run_command(command, input: aligned).stdout.lines()[1].starts_with("Misses:")
  })
}
