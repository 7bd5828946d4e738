// The codes of links that the page has written, whose stones are pinned in lasting.tests.
import ../code
import ../recipe { Recipe }

// It has every mineral and every feed.
pub const eight_veins = "AEEEDR5CYALEDZFR6TBPZQX7XUAXM4B7EDQAEGDFKNZQ3Q6TYISEGEZK7Q74B7EUH52MVIQFEYYLAAKDQAQ22QZTOD6UAEHXPM7UGA6HBWIG7LA4IO4QNN6C7UUQMQDJBBLD6QQKSYUYXD7FATBZ4WHMYIXU4J2AUMEQUP2MHILCRLAGXYJMF6PKKRBS3KQHIDD7WVJ7LKLHIOMLKJBATQ43IAAEF4EAAC7R4P6SH4ZCKRZZQDJPAGSDJUAABQU3MZTD5GT5JY7UAAAAFPOZ3KUCZGU5S"

pub const eight_veins_in_order: List<Str> = [
  "Calcite", "Pyrite", "Quartz", "Chrysocolla", "Carnelian", "Malachite", "Azurite", "Amethyst",
]

// The same blows, with two of its floods and two of its streams eased off.
pub fn eased_recipe() -> Recipe {
  var recipe = code.read(eight_veins) else panic("it was written by the page")
  for (k, tick) in [(0, 30), (1, 1), (6, 280), (7, 111)] { recipe.strikes[k].eased_at = tick }
  recipe
}

pub const eased_veins = "AIEEDR5CYAB5MQPEWH2MF7GC766QC5TQH4QOAAQYMVJXGABNYPJ4EJCDCMVPYP6A7SKD65GKUICSMMFQAAAUHABBVVBTG4H5IAIPO6Z7IMB4ODMQN6WAAHCDXEDLPQX5FEDEA2IIKY7UECUWFGFY7ZIAATBZ4WHMYIXU4J2AUMEQUP2MHILCRLAGXYABFQXZ5JKEGLNKA5AMP62VH5NJM5BZRNJEEIYJYONUAACC6CAABPY6H7JD6MRFI44YBUXQBX5EGTIAADBJWZTGH2NH2TR7IAAAAK65TWVMCPBMJM"

// Eight full blows from the middle, all the same way.
pub const along_one_line = "AEEEDR5CYAAQAAAAAAAAAAAAAAAAAAB7QAAAALH4VPNQKAAAAAAAAAAAAAAAAAAAH6AAAABBJ3KWKCIAAAAAAAAAAAAAAAAAAA7YAAAAES7CLVINAAAAAAAAAAAAAAAAAAAD7AAAAAMQXBY6CEAAAAAAAAAAAAAAAAAAAP4AAAACZHUSHAKQAAAAAAAAAAAAAAAAAAB7QAAAACJQJDCBSAAAAAAAAAAAAAAAAAAAH6AAAAAERQATWHIAAAAAAAAAAAAAAAAAAA7YAAAADBSVG42CVGZ7Q"
