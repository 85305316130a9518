// The packets that the server sends after the handshake.
import ./ring { Entry }
import ./sequence

// Each is "SL", six hexadecimal digits of sequence number, and the record as it was fed.
pub fn data_packets(entries: [Entry]) -> List<u8> {
  claim result.size == 520 * entries.size
  claim every i in 0..entries.size { result[520 * i..520 * i + 2] == "SL" }
  claim every i, entry in entries {
    sequence.spells(result[520 * i + 2..520 * i + 8], entry.number)
  }

  claim every i, entry in entries { result[520 * i + 8..520 * i + 520] == entry.record.payload }

  var bytes = List<u8>()
  for entry in entries {
    bytes.extend("SL")
    bytes.extend(sequence.format(sequence.of_number(entry.number)))
    bytes.extend(entry.record.payload)
  }

  bytes
}
