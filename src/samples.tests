// What the tests of several modules share.
import io
import ./input { Input }

// Saves a file on the test's fake disk, and opens it.
pub fn input_of(contents: [u8], name: Str = "reads.fq") -> Input {
  io.save("./{name}", contents, durable: false)
  Input.open("./{name}")
}
