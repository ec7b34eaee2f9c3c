// Saves that the library has written, in hex, named by the version of their form. Supervisors have
// stored saves like them, so later versions have to go on reading them. Never change one.

import codec

pub fn bytes_of(hex: [Text]) -> List<u8> { codec.from_hex(hex.join("")) else panic("it's hex") }

// From before a drying time could be reported. Line 0 of `two_lines`, in drying.tests, pressed
// 1,000 kg at 0:00.
pub const v1_before_drying_times: List<Text> = [
  "01000000490100000000000089a810571328354a50455cd76746b2b9c3d8c7601a40420f82dd8244e5a20380",
  "000a15c99f000000000000a107ca23aa89759b00bc95dbabfae1ff00010000e0e0e0884527da6c137cd38bd8",
  "c7cccdbcdbcdde19204e19100e4100ea02c0c62d00c0c62d00a2025851abdc194038001940380019100ea102",
  "ca23c2850018c8183ce085d0149e190122f152b393000000000000a20c0308ca23447caa8943910aa491a5c4",
  "b32fda2df0b3fce1ffa106fc016b127b1b68c804fbe1ff00001a00350c1a400d0319403883ca2364a4b0b300",
  "82e544b17b010019200300000100e01ac0c62d85d0149e190122f152b39300000000001a00350c000083ca23",
  "64a4b0b30082e544b17b01001920036000000100e01ac0c62d85d0149e190122f152b3930000000000000000",
  "e0a2069a15ca235851aa89abdc08f2194038001940380100e000001940380100e0025282a8",
]

// `ordered_cleaned(one_silo)`, in cleanings.tests.
pub const v1_ordered_cleaned: List<Text> = [
  "010000001f0100000000000089a810571328354a50455cd76746b2b9c3d8c7601aa0252682dd8244e5a10380",
  "000a15c99f00197c3801a107ca23aa89759b00bc95dbabfae1ff01011940381ac02709e0e083ca2364a4b0b3",
  "0182e544b17b0101192003884527da6c137cd38bd8c7cccdbcdbcdde19204e19100eea01c0270900ea01c0c6",
  "2d00a1025851abdc1940380019100ea202ca23c2850018c80118c8183ce085d0149e190122f152b393000000",
  "0000197c38a10c0308ca23447caa8943910aa491a5c4b32fda2df0b3fce1ff600100010185d0149e190122f1",
  "52b39300000000001ac0c62d85d0149e190122f152b393001a80841e1a20a107000000000083ca2364a4b0b3",
  "0182e544b17b0101192003a1069a15ca235851aa89abdc08f2194038011940380100e04f9a4f61",
]

// The same a minute later, when the silo had read 1,980 kg and was ordered emptied to scrap.
pub const v1_ordered_scrapped: List<Text> = [
  "010000002a0100000000000089a810571328354a50455cd76746b2b9c3d8c7601aa0252682dd8244e5a10380",
  "000a15c99f0019b83800a107ca23aa89759b00bc95dbabfae1ff01011940381ac02709e0e083ca2364a4b0b3",
  "0182e544b17b0101192003884527da6c137cd38bd8c7cccdbcdbcdde19204e19100eea01c0270900ea01c0c6",
  "2d00a1025851abdc1940380019100ea202ca23c2850018c80118c8183ce085d0149e190122f152b393000000",
  "000019b838a10c0308ca23447caa8943910aa491a5c4b32fda2df0b3fce1ff60011a60361e010185d0149e19",
  "0122f152b39300000000001ac0c62d85d0149e190122f152b3930019204e1a20a107001a60361e001a60361e",
  "1a60361e83ca2364a4b0b30182e544b17b0101192003a1069a15ca235851aa89abdc08f21940380119403801",
  "00e0d2548542",
]

// `jammed_save`, in restarts.tests.
pub const v1_jammed: List<Text> = [
  "01000000620100000000000089a810571328354a50455cd76746b2b9c3d8c7601ae0673582dd8244e5a20380",
  "000a15c99f0019201c000019403800a107ca23aa89759b00bc95dbabfae1ff00010000e0e0e0884527da6c13",
  "7cd38bd8c7cccdbcdbcdde19204e19100eea01c0270900ea02c0c62d00c0c62d00a1025851abdc1940380019",
  "100ea202ca23c2850018c80118c8183ce085d0149e190122f152b3930000000000194038a20c0308ca23447c",
  "aa8943910aa491a5c4b32fda2df0b3fce1ffa106fc016b127b1b68c804fbe1ff00001a00350c1a400d031960",
  "5483ca2364a4b0b30182e544b17b0101192003011a80841e010085d0149e190122f152b39300000000001ac0",
  "c62d85d0149e190122f152b39300001a20a107001a80841e1a00350c000083ca2364a4b0b30182e544b17b01",
  "011920036000000100e01ac0c62d85d0149e190122f152b3930000000000000000e0a1069a15ca235851aa89",
  "abdc08f2196054011940380100e0e9edbc67",
]

// The same, in today's form.
pub const v2_jammed: List<Text> = [
  "020000006d0100000000000089a810571328354a50455cd76746b2b9c3d8c7601ae0673582dd8244e5a20480",
  "000c120a15c99f000019201c00000019403800a107ca23aa89759b00bc95dbabfae1ff00010000e0e0e08845",
  "27da6c137cd38bd8c7cccdbcdbcdde19204e19100eea01c0270900ea02c0c62d00c0c62d00a1025851abdc19",
  "40380019100ea202ca23c2850018c80118c8183ce085d0149e190122f152b3930000000000194038a20d0308",
  "ca239326447caa8943910aa491a5c4b32fda2df0b3fce1ffa106fc016b127b1b68c804fbe1ff00001a00350c",
  "1a400d0319605483ca2364a4b0b30182e544b17b010119200301001a80841e010085d0149e190122f152b393",
  "00000000001ac0c62d85d0149e190122f152b39300001a20a107001a80841e1a00350c000083ca2364a4b0b3",
  "0182e544b17b0101192003600000000100e01ac0c62d85d0149e190122f152b3930000000000000000e0a107",
  "9a15ca23154e5851aa89abdc08f219605401e01940380100e073839fcb",
]
