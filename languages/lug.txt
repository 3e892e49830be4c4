# Luganda. This is a sample of the format, and no educator has checked it. Before a class uses it,
# replace it with your own program's lessons and words.

# Every unit of the language, whether or not a lesson teaches it.
units: a e i o u  aa ee ii oo uu
units: b c d f g j k l m n p r s t v w y z ny ŋ '
units: bb cc dd ff gg jj kk mm nn pp ss tt vv zz nny ŋŋ
units: mb mp mv nc nd nf ng nj nk ns nt nz
typed ng': ŋ

lesson 1: a aa m t
words: maama taata amata

lesson 2: e i l
sight 2: ne
words: tema lima mala leeta
sentence: Maama alima.
sentence: Maama ne taata.

lesson 3: o u
words: luma tuma omuti emiti
sentence: Taata atema omuti.

lesson 4: k b
sight 4: wa
words: kola kula kuba bala buuka laba kati ekitabo Kato
sentence: Kato alaba ekitabo.
sentence: Kato ali wa?

lesson 5: s n
words: soma sala sula kuno kino ono essomero
sentence: Kato asoma ekitabo.
sentence: Kino kitabo.

lesson 6: w y
words: omwana yita yala wano wala lya
sentence: Omwana ali wano.
sentence: Maama ayita omwana.

lesson 7: ee ii oo uu
words: amatooke tuula siiga
sentence: Maama aleeta amatooke.

lesson 8: ny
words: nyuma nyumya nywa menya manya
sentence: Omwana anywa amata.

lesson 9: g d z r '
words: gula zina zimba genda bulungi
sentence: Omwana azina n'omuwala.

lesson 10: mb nd ng nk nt
words: ente embuzi enkoko omuntu
sentence: Taata agula embuzi.
sentence: Ente enywa.

lesson 11: nn nny ss zz
words: ennyama ennyumba omunnyo amazzi ennanansi
sentence: Ente enywa amazzi.
sentence: Taata azimba ennyumba.
