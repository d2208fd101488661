// The spellings of countries that README.md promises, written apart from the app's own list.
import ../../../share/countries

// ISO 3166's three-letter codes as ICU gives them, in the order of the app's countries.
const iso_codes = """
  AFG ALA ALB DZA ASM AND AGO AIA ATA ATG ARG ARM ABW AUS AUT AZE BHS BHR BGD BRB BLR BEL BLZ BEN
  BMU BTN BOL BIH BWA BVT BRA IOT VGB BRN BGR BFA BDI CPV KHM CMR CAN BES CYM CAF TCD CHL CHN CXR
  CCK COL COM COG COD COK CRI CIV HRV CUB CUW CYP CZE DNK DJI DMA DOM ECU EGY SLV GNQ ERI EST SWZ
  ETH FLK FRO FJI FIN FRA GUF PYF ATF GAB GMB GEO DEU GHA GIB GRC GRL GRD GLP GUM GTM GGY GIN GNB
  GUY HTI HMD HND HKG HUN ISL IND IDN IRN IRQ IRL IMN ISR ITA JAM JPN JEY JOR KAZ KEN KIR KWT KGZ
  LAO LVA LBN LSO LBR LBY LIE LTU LUX MAC MDG MWI MYS MDV MLI MLT MHL MTQ MRT MUS MYT MEX FSM MDA
  MCO MNG MNE MSR MAR MOZ MMR NAM NRU NPL NLD NCL NZL NIC NER NGA NIU NFK PRK MKD MNP NOR OMN PAK
  PLW PSE PAN PNG PRY PER PHL PCN POL PRT PRI QAT REU ROU RUS RWA BLM SHN KNA LCA MAF SPM VCT WSM
  SMR STP SAU SEN SRB SYC SLE SGP SXM SVK SVN SLB SOM ZAF SGS KOR SSD ESP LKA SDN SUR SJM SWE CHE
  SYR TWN TJK TZA THA TLS TGO TKL TON TTO TUN TUR TKM TCA TUV UGA UKR ARE GBR USA UMI URY VIR UZB
  VUT VAT VEN VNM WLF ESH YEM ZMB ZWE
  """

const other_names: List<(Text, Text)> = [
  ("United States of America", "US"),
  ("U.S.", "US"),
  ("U.S.A.", "US"),
  ("UK", "GB"),
  ("Great Britain", "GB"),
  ("PRC", "CN"),
  ("Republic of Korea", "KR"),
  ("Czech Republic", "CZ"),
  ("Turkey", "TR"),
  ("Viet Nam", "VN"),
]

// Each spelling that has to be accepted, with its country's code.
pub fn accepted() -> List<(Text, Text)> {
  longer = iso_codes.words().list()
  var found = other_names
  for i, code in countries.names.keys() {
    found.extend([(code, code), (Text(longer[i]), code), (countries.name_of(code), code)])
  }

  found
}
