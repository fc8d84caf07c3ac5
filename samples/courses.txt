# Made-up requirements, in the style of a polytechnic's brochure.

subjects: English Language, Mathematics, Further Mathematics, Physics, Chemistry,
  Biology, Agricultural Science, Geography, Technical Drawing, Economics, Commerce,
  Financial Accounting, Government, Literature in English, Yoruba

list Sciences: Physics, Chemistry, Biology, Agricultural Science
list Business: Economics, Commerce, Financial Accounting

course: ND Science Laboratory Technology
  1 at credit: Mathematics
  2 at credit: Sciences
  2 at credit: English Language, Biology, Chemistry, Geography, Economics

course: ND Surveying
  1 at credit: English Language
  1 at credit: Mathematics
  1 at credit: Physics, Geography
  1 at credit: Physics, Technical Drawing, Further Mathematics
  1 at pass: Sciences, Geography, Economics

course: ND Accountancy
  1 at credit: English Language
  1 at credit: Mathematics
  2 at credit: Business
  1 at pass: any subject
