# Made-up applicants, for samples/courses.txt.

# A clerk who ticks off Chemistry and Biology as her two sciences is left with only English for the
# last two places of Science Laboratory Technology, and wrongly rejects her.
applicant: Adaeze Okafor
  WAEC 2026: English Language B3, Mathematics C4, Chemistry B2, Biology B3,
    Agricultural Science C5, Government C6

# He has two credits in Biology, but they're one subject.
applicant: Musa Bello
  WAEC 2025: English Language C5, Mathematics E8, Biology C4, Chemistry D7, Economics C6
  NECO 2026: Mathematics C6, Biology B3, Geography C5, Commerce C4

# Physics is on three of Surveying's lists, and can fill only one of those places.
applicant: Tolu Adeyemi
  NECO 2026: English Language C6, Mathematics B2, Physics A1, Chemistry E8,
    Technical Drawing C4, Yoruba B3
