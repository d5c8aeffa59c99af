{"luck":{"number":22},"vault":{"year":2041,"lots":[{"id":0,"seeds":401,"ledger":[{"year":1986,"event":{"stored":[220,"collection"]}},{"year":2028,"event":{"tested":{"seeds":50,"sprouted":11}}},{"year":2030,"event":{"sown":{"seeds":160,"sprouted":33}}},{"year":2030,"event":{"retired":10}},{"year":2030,"event":{"stored":[401,"harvest"]}}],"orders":[],"is_recalled":false},{"id":1,"seeds":567,"ledger":[{"year":2028,"event":{"stored":[617,"collection"]}},{"year":2029,"event":{"tested":{"seeds":50,"sprouted":47}}}],"orders":[{"purpose":"depositing","seeds":160,"author":"console"}],"is_recalled":false},{"id":2,"seeds":530,"ledger":[{"year":2000,"event":{"stored":[580,"collection"]}},{"year":2033,"event":{"tested":{"seeds":50,"sprouted":29}}}],"orders":[],"is_recalled":false},{"id":3,"seeds":257,"ledger":[{"year":2011,"event":{"stored":[472,"collection"]}},{"year":2038,"event":{"tested":{"seeds":50,"sprouted":8}}},{"year":2039,"event":{"sown":{"seeds":160,"sprouted":23}}},{"year":2039,"event":{"retired":262}},{"year":2039,"event":{"stored":[257,"harvest"]}}],"orders":[],"is_recalled":false},{"id":4,"seeds":164,"ledger":[{"year":2020,"event":{"stored":[214,"collection"]}},{"year":2027,"event":{"tested":{"seeds":50,"sprouted":48}}}],"orders":[],"is_recalled":false},{"id":5,"seeds":522,"ledger":[{"year":1996,"event":{"stored":[572,"collection"]}},{"year":2022,"event":{"tested":{"seeds":50,"sprouted":45}}}],"orders":[],"is_recalled":false},{"id":6,"seeds":329,"ledger":[{"year":2019,"event":{"stored":[329,"collection"]}}],"orders":[{"purpose":"testing","seeds":50,"author":"console"}],"is_recalled":false},{"id":7,"seeds":247,"ledger":[{"year":2017,"event":{"stored":[297,"collection"]}},{"year":2040,"event":{"tested":{"seeds":50,"sprouted":41}}}],"orders":[],"is_recalled":false},{"id":8,"seeds":518,"ledger":[{"year":1992,"event":{"stored":[408,"collection"]}},{"year":2031,"event":{"tested":{"seeds":50,"sprouted":12}}},{"year":2032,"event":{"sown":{"seeds":160,"sprouted":35}}},{"year":2032,"event":{"retired":198}},{"year":2032,"event":{"stored":[518,"harvest"]}}],"orders":[],"is_recalled":false},{"id":9,"seeds":176,"ledger":[{"year":2025,"event":{"stored":[176,"collection"]}}],"orders":[],"is_recalled":false},{"id":10,"seeds":494,"ledger":[{"year":2018,"event":{"stored":[544,"collection"]}},{"year":2023,"event":{"tested":{"seeds":50,"sprouted":47}}}],"orders":[],"is_recalled":false},{"id":11,"seeds":454,"ledger":[{"year":2027,"event":{"stored":[614,"collection"]}},{"year":2040,"event":{"deposited":160}}],"orders":[],"is_recalled":false},{"id":12,"seeds":169,"ledger":[{"year":2009,"event":{"stored":[169,"collection"]}}],"orders":[],"is_recalled":false},{"id":13,"seeds":334,"ledger":[{"year":2004,"event":{"stored":[585,"collection"]}},{"year":2033,"event":{"tested":{"seeds":50,"sprouted":17}}},{"year":2037,"event":{"sown":{"seeds":160,"sprouted":29}}},{"year":2037,"event":{"retired":375}},{"year":2037,"event":{"stored":[334,"harvest"]}}],"orders":[],"is_recalled":false},{"id":14,"seeds":403,"ledger":[{"year":2027,"event":{"stored":[563,"collection"]}},{"year":2040,"event":{"deposited":160}}],"orders":[],"is_recalled":false},{"id":15,"seeds":294,"ledger":[{"year":2029,"event":{"stored":[344,"collection"]}},{"year":2029,"event":{"tested":{"seeds":50,"sprouted":47}}}],"orders":[],"is_recalled":false},{"id":16,"seeds":471,"ledger":[{"year":1977,"event":{"stored":[521,"collection"]}},{"year":2029,"event":{"tested":{"seeds":50,"sprouted":25}}}],"orders":[],"is_recalled":false},{"id":17,"seeds":238,"ledger":[{"year":1982,"event":{"stored":[288,"collection"]}},{"year":2020,"event":{"tested":{"seeds":50,"sprouted":44}}}],"orders":[],"is_recalled":false},{"id":18,"seeds":200,"ledger":[{"year":2013,"event":{"stored":[260,"collection"]}},{"year":2038,"event":{"shipped":[60,"savers"]}}],"orders":[{"purpose":"testing","seeds":20,"author":"console"}],"is_recalled":false},{"id":19,"seeds":356,"ledger":[{"year":1999,"event":{"stored":[406,"collection"]}},{"year":2033,"event":{"tested":{"seeds":50,"sprouted":40}}}],"orders":[],"is_recalled":false},{"id":20,"seeds":164,"ledger":[{"year":2019,"event":{"stored":[224,"collection"]}},{"year":2034,"event":{"shipped":[60,"savers"]}}],"orders":[],"is_recalled":false},{"id":21,"seeds":586,"ledger":[{"year":1998,"event":{"stored":[548,"collection"]}},{"year":2029,"event":{"tested":{"seeds":50,"sprouted":24}}},{"year":2039,"event":{"sown":{"seeds":160,"sprouted":50}}},{"year":2039,"event":{"retired":338}},{"year":2039,"event":{"stored":[586,"harvest"]}}],"orders":[],"is_recalled":false},{"id":22,"seeds":257,"ledger":[{"year":2028,"event":{"stored":[257,"collection"]}}],"orders":[],"is_recalled":false},{"id":23,"seeds":202,"ledger":[{"year":1978,"event":{"stored":[252,"collection"]}},{"year":2030,"event":{"tested":{"seeds":50,"sprouted":26}}}],"orders":[],"is_recalled":false},{"id":24,"seeds":161,"ledger":[{"year":2003,"event":{"stored":[211,"collection"]}},{"year":2037,"event":{"tested":{"seeds":50,"sprouted":34}}}],"orders":[],"is_recalled":false},{"id":25,"seeds":552,"ledger":[{"year":1993,"event":{"stored":[420,"collection"]}},{"year":2024,"event":{"tested":{"seeds":50,"sprouted":27}}},{"year":2038,"event":{"sown":{"seeds":160,"sprouted":53}}},{"year":2038,"event":{"retired":210}},{"year":2038,"event":{"stored":[552,"harvest"]}}],"orders":[],"is_recalled":false},{"id":26,"seeds":369,"ledger":[{"year":2021,"event":{"stored":[569,"collection"]}},{"year":2027,"event":{"tested":{"seeds":50,"sprouted":45}}},{"year":2038,"event":{"shipped":[150,"farmers"]}}],"orders":[],"is_recalled":false},{"id":27,"seeds":226,"ledger":[{"year":2001,"event":{"stored":[276,"collection"]}},{"year":2027,"event":{"tested":{"seeds":50,"sprouted":47}}}],"orders":[],"is_recalled":false},{"id":28,"seeds":633,"ledger":[{"year":1981,"event":{"stored":[392,"collection"]}},{"year":2025,"event":{"tested":{"seeds":50,"sprouted":16}}},{"year":2031,"event":{"sown":{"seeds":160,"sprouted":48}}},{"year":2031,"event":{"retired":182}},{"year":2031,"event":{"stored":[633,"harvest"]}}],"orders":[],"is_recalled":false},{"id":29,"seeds":202,"ledger":[{"year":1997,"event":{"stored":[312,"collection"]}},{"year":2028,"event":{"tested":{"seeds":50,"sprouted":39}}},{"year":2039,"event":{"shipped":[60,"savers"]}}],"orders":[],"is_recalled":false},{"id":30,"seeds":545,"ledger":[{"year":2017,"event":{"stored":[915,"collection"]}},{"year":2033,"event":{"deposited":320}},{"year":2036,"event":{"tested":{"seeds":50,"sprouted":2}}}],"orders":[],"is_recalled":false},{"id":31,"seeds":516,"ledger":[{"year":1999,"event":{"stored":[566,"collection"]}},{"year":2030,"event":{"tested":{"seeds":50,"sprouted":47}}}],"orders":[],"is_recalled":false},{"id":32,"seeds":546,"ledger":[{"year":2003,"event":{"stored":[1254,"collection"]}},{"year":2028,"event":{"tested":{"seeds":50,"sprouted":23}}},{"year":2035,"event":{"sown":{"seeds":320,"sprouted":55}}},{"year":2035,"event":{"retired":884}},{"year":2035,"event":{"stored":[546,"harvest"]}}],"orders":[],"is_recalled":false},{"id":33,"seeds":436,"ledger":[{"year":2013,"event":{"stored":[646,"collection"]}},{"year":2022,"event":{"tested":{"seeds":50,"sprouted":41}}},{"year":2030,"event":{"shipped":[60,"savers"]}},{"year":2032,"event":{"tested":{"seeds":50,"sprouted":36}}},{"year":2039,"event":{"tested":{"seeds":50,"sprouted":16}}}],"orders":[],"is_recalled":false},{"id":34,"seeds":766,"ledger":[{"year":2027,"event":{"stored":[816,"collection"]}},{"year":2028,"event":{"tested":{"seeds":50,"sprouted":49}}}],"orders":[{"purpose":"testing","seeds":50,"author":"console"}],"is_recalled":false},{"id":35,"seeds":785,"ledger":[{"year":2029,"event":{"stored":[835,"collection"]}},{"year":2029,"event":{"tested":{"seeds":50,"sprouted":48}}}],"orders":[{"purpose":"testing","seeds":50,"author":"console"}],"is_recalled":false},{"id":36,"seeds":572,"ledger":[{"year":2024,"event":{"stored":[992,"collection"]}},{"year":2027,"event":{"tested":{"seeds":50,"sprouted":47}}},{"year":2037,"event":{"deposited":320}},{"year":2039,"event":{"tested":{"seeds":50,"sprouted":42}}}],"orders":[],"is_recalled":false},{"id":37,"seeds":597,"ledger":[{"year":2009,"event":{"stored":[697,"collection"]}},{"year":2023,"event":{"tested":{"seeds":50,"sprouted":41}}},{"year":2034,"event":{"tested":{"seeds":50,"sprouted":36}}}],"orders":[],"is_recalled":false},{"id":38,"seeds":405,"ledger":[{"year":2022,"event":{"stored":[505,"collection"]}},{"year":2024,"event":{"tested":{"seeds":50,"sprouted":43}}},{"year":2033,"event":{"tested":{"seeds":50,"sprouted":48}}}],"orders":[],"is_recalled":false},{"id":39,"seeds":414,"ledger":[{"year":2020,"event":{"stored":[464,"collection"]}},{"year":2028,"event":{"tested":{"seeds":50,"sprouted":48}}}],"orders":[],"is_recalled":false},{"id":40,"seeds":740,"ledger":[{"year":2010,"event":{"stored":[790,"collection"]}},{"year":2032,"event":{"tested":{"seeds":50,"sprouted":30}}}],"orders":[],"is_recalled":false},{"id":41,"seeds":912,"ledger":[{"year":2022,"event":{"stored":[1171,"collection"]}},{"year":2028,"event":{"tested":{"seeds":50,"sprouted":39}}},{"year":2030,"event":{"deposited":320}},{"year":2031,"event":{"tested":{"seeds":50,"sprouted":26}}},{"year":2032,"event":{"sown":{"seeds":206,"sprouted":116}}},{"year":2032,"event":{"retired":545}},{"year":2032,"event":{"stored":[912,"harvest"]}}],"orders":[],"is_recalled":false},{"id":42,"seeds":787,"ledger":[{"year":2027,"event":{"stored":[867,"collection"]}},{"year":2032,"event":{"shipped":[30,"school"]}},{"year":2040,"event":{"tested":{"seeds":50,"sprouted":44}}}],"orders":[],"is_recalled":false},{"id":43,"seeds":1207,"ledger":[{"year":2002,"event":{"stored":[1257,"collection"]}},{"year":2030,"event":{"tested":{"seeds":50,"sprouted":33}}}],"orders":[],"is_recalled":false},{"id":44,"seeds":693,"ledger":[{"year":2019,"event":{"stored":[793,"collection"]}},{"year":2026,"event":{"tested":{"seeds":50,"sprouted":46}}},{"year":2039,"event":{"tested":{"seeds":50,"sprouted":31}}}],"orders":[],"is_recalled":false},{"id":45,"seeds":366,"ledger":[{"year":2029,"event":{"stored":[416,"collection"]}},{"year":2036,"event":{"tested":{"seeds":50,"sprouted":46}}}],"orders":[],"is_recalled":false},{"id":46,"seeds":307,"ledger":[{"year":2019,"event":{"stored":[457,"collection"]}},{"year":2019,"event":{"tested":{"seeds":50,"sprouted":48}}},{"year":2030,"event":{"tested":{"seeds":50,"sprouted":40}}},{"year":2035,"event":{"tested":{"seeds":50,"sprouted":34}}}],"orders":[],"is_recalled":false},{"id":47,"seeds":361,"ledger":[{"year":2020,"event":{"stored":[224,"collection"]}},{"year":2031,"event":{"sown":{"seeds":160,"sprouted":88}}},{"year":2031,"event":{"ruined":"drought"}},{"year":2032,"event":{"sown":{"seeds":64,"sprouted":41}}},{"year":2032,"event":{"stored":[571,"harvest"]}},{"year":2033,"event":{"deposited":160}},{"year":2039,"event":{"tested":{"seeds":50,"sprouted":46}}}],"orders":[],"is_recalled":false},{"id":48,"seeds":326,"ledger":[{"year":2029,"event":{"stored":[225,"collection"]}},{"year":2029,"event":{"tested":{"seeds":50,"sprouted":49}}},{"year":2040,"event":{"sown":{"seeds":160,"sprouted":111}}},{"year":2040,"event":{"retired":15}},{"year":2040,"event":{"stored":[326,"harvest"]}}],"orders":[],"is_recalled":false},{"id":49,"seeds":293,"ledger":[{"year":2017,"event":{"stored":[456,"collection"]}},{"year":2030,"event":{"tested":{"seeds":50,"sprouted":26}}},{"year":2032,"event":{"sown":{"seeds":130,"sprouted":69}}},{"year":2032,"event":{"retired":276}},{"year":2032,"event":{"stored":[343,"harvest"]}},{"year":2039,"event":{"tested":{"seeds":50,"sprouted":41}}}],"orders":[],"is_recalled":false},{"id":50,"seeds":434,"ledger":[{"year":2028,"event":{"stored":[424,"collection"]}},{"year":2028,"event":{"tested":{"seeds":50,"sprouted":48}}},{"year":2035,"event":{"tested":{"seeds":50,"sprouted":34}}},{"year":2037,"event":{"sown":{"seeds":94,"sprouted":38}}},{"year":2037,"event":{"retired":230}},{"year":2037,"event":{"stored":[434,"harvest"]}}],"orders":[],"is_recalled":false},{"id":51,"seeds":210,"ledger":[{"year":2021,"event":{"stored":[360,"collection"]}},{"year":2022,"event":{"tested":{"seeds":50,"sprouted":49}}},{"year":2031,"event":{"tested":{"seeds":50,"sprouted":43}}},{"year":2037,"event":{"tested":{"seeds":50,"sprouted":40}}}],"orders":[],"is_recalled":false},{"id":52,"seeds":173,"ledger":[{"year":2023,"event":{"stored":[622,"collection"]}},{"year":2030,"event":{"deposited":160}},{"year":2031,"event":{"tested":{"seeds":50,"sprouted":35}}},{"year":2034,"event":{"tested":{"seeds":50,"sprouted":22}}},{"year":2035,"event":{"sown":{"seeds":125,"sprouted":48}}},{"year":2035,"event":{"retired":237}},{"year":2035,"event":{"stored":[373,"harvest"]}},{"year":2040,"event":{"shipped":[200,"breeder"]}}],"orders":[],"is_recalled":false},{"id":53,"seeds":393,"ledger":[{"year":2010,"event":{"stored":[480,"collection"]}},{"year":2029,"event":{"tested":{"seeds":50,"sprouted":27}}},{"year":2036,"event":{"sown":{"seeds":160,"sprouted":33}}},{"year":2036,"event":{"retired":270}},{"year":2036,"event":{"stored":[393,"harvest"]}}],"orders":[],"is_recalled":false},{"id":54,"seeds":183,"ledger":[{"year":2027,"event":{"stored":[233,"collection"]}},{"year":2034,"event":{"tested":{"seeds":50,"sprouted":49}}}],"orders":[],"is_recalled":false},{"id":55,"seeds":465,"ledger":[{"year":2027,"event":{"stored":[640,"collection"]}},{"year":2028,"event":{"tested":{"seeds":50,"sprouted":49}}},{"year":2032,"event":{"deposited":160}},{"year":2034,"event":{"tested":{"seeds":50,"sprouted":30}}},{"year":2035,"event":{"sown":{"seeds":94,"sprouted":46}}},{"year":2035,"event":{"retired":286}},{"year":2035,"event":{"stored":[465,"harvest"]}}],"orders":[],"is_recalled":false},{"id":56,"seeds":332,"ledger":[{"year":2013,"event":{"stored":[524,"collection"]}},{"year":2030,"event":{"sown":{"seeds":160,"sprouted":63}}},{"year":2030,"event":{"retired":364}},{"year":2030,"event":{"stored":[618,"harvest"]}},{"year":2032,"event":{"deposited":160}},{"year":2037,"event":{"tested":{"seeds":50,"sprouted":34}}},{"year":2038,"event":{"sown":{"seeds":76,"sprouted":59}}},{"year":2038,"event":{"ruined":"drought"}}],"orders":[],"is_recalled":false},{"id":57,"seeds":497,"ledger":[{"year":2019,"event":{"stored":[408,"collection"]}},{"year":2030,"event":{"tested":{"seeds":50,"sprouted":33}}},{"year":2034,"event":{"tested":{"seeds":50,"sprouted":19}}},{"year":2036,"event":{"sown":{"seeds":160,"sprouted":56}}},{"year":2036,"event":{"retired":148}},{"year":2036,"event":{"stored":[497,"harvest"]}}],"orders":[],"is_recalled":false},{"id":58,"seeds":409,"ledger":[{"year":2026,"event":{"stored":[312,"collection"]}},{"year":2026,"event":{"tested":{"seeds":50,"sprouted":47}}},{"year":2033,"event":{"tested":{"seeds":50,"sprouted":37}}},{"year":2036,"event":{"tested":{"seeds":50,"sprouted":34}}},{"year":2038,"event":{"sown":{"seeds":94,"sprouted":44}}},{"year":2038,"event":{"retired":68}},{"year":2038,"event":{"stored":[569,"harvest"]}},{"year":2039,"event":{"deposited":160}}],"orders":[],"is_recalled":false},{"id":59,"seeds":308,"ledger":[{"year":2027,"event":{"stored":[408,"collection"]}},{"year":2027,"event":{"tested":{"seeds":50,"sprouted":44}}},{"year":2034,"event":{"tested":{"seeds":50,"sprouted":47}}}],"orders":[{"purpose":"testing","seeds":50,"author":"console"}],"is_recalled":false},{"id":60,"seeds":228,"ledger":[{"year":2015,"event":{"stored":[278,"collection"]}},{"year":2034,"event":{"thawed":5}},{"year":2036,"event":{"tested":{"seeds":50,"sprouted":2}}}],"orders":[],"is_recalled":false},{"id":61,"seeds":328,"ledger":[{"year":2006,"event":{"stored":[428,"collection"]}},{"year":2033,"event":{"tested":{"seeds":50,"sprouted":34}}},{"year":2034,"event":{"thawed":5}},{"year":2038,"event":{"tested":{"seeds":50,"sprouted":28}}}],"orders":[],"is_recalled":false},{"id":62,"seeds":172,"ledger":[{"year":2016,"event":{"stored":[222,"collection"]}},{"year":2018,"event":{"tested":{"seeds":50,"sprouted":50}}},{"year":2034,"event":{"thawed":5}}],"orders":[],"is_recalled":false},{"id":63,"seeds":206,"ledger":[{"year":2003,"event":{"stored":[256,"collection"]}},{"year":2033,"event":{"tested":{"seeds":50,"sprouted":30}}},{"year":2034,"event":{"thawed":5}}],"orders":[],"is_recalled":false},{"id":64,"seeds":176,"ledger":[{"year":2012,"event":{"stored":[196,"collection"]}},{"year":2034,"event":{"thawed":5}},{"year":2035,"event":{"tested":{"seeds":20,"sprouted":13}}}],"orders":[],"is_recalled":false},{"id":65,"seeds":406,"ledger":[{"year":1992,"event":{"stored":[628,"collection"]}},{"year":2025,"event":{"tested":{"seeds":50,"sprouted":20}}},{"year":2031,"event":{"sown":{"seeds":160,"sprouted":35}}},{"year":2031,"event":{"retired":418}},{"year":2031,"event":{"stored":[406,"harvest"]}},{"year":2034,"event":{"thawed":5}}],"orders":[],"is_recalled":false},{"id":66,"seeds":312,"ledger":[{"year":2023,"event":{"stored":[412,"collection"]}},{"year":2024,"event":{"tested":{"seeds":50,"sprouted":48}}},{"year":2034,"event":{"thawed":5}},{"year":2040,"event":{"tested":{"seeds":50,"sprouted":42}}}],"orders":[],"is_recalled":false},{"id":67,"seeds":198,"ledger":[{"year":2023,"event":{"stored":[248,"collection"]}},{"year":2034,"event":{"thawed":5}},{"year":2040,"event":{"tested":{"seeds":50,"sprouted":43}}}],"orders":[],"is_recalled":false},{"id":68,"seeds":235,"ledger":[{"year":2014,"event":{"stored":[272,"collection"]}},{"year":2021,"event":{"tested":{"seeds":50,"sprouted":47}}},{"year":2034,"event":{"thawed":5}},{"year":2038,"event":{"tested":{"seeds":50,"sprouted":11}}},{"year":2039,"event":{"sown":{"seeds":160,"sprouted":27}}},{"year":2039,"event":{"retired":12}},{"year":2039,"event":{"stored":[235,"harvest"]}}],"orders":[],"is_recalled":false},{"id":69,"seeds":519,"ledger":[{"year":2009,"event":{"stored":[619,"collection"]}},{"year":2034,"event":{"tested":{"seeds":50,"sprouted":36}}},{"year":2034,"event":{"thawed":5}},{"year":2039,"event":{"tested":{"seeds":50,"sprouted":33}}}],"orders":[],"is_recalled":false},{"id":70,"seeds":270,"ledger":[{"year":2001,"event":{"stored":[320,"collection"]}},{"year":2032,"event":{"tested":{"seeds":50,"sprouted":39}}},{"year":2034,"event":{"thawed":5}}],"orders":[],"is_recalled":false},{"id":71,"seeds":426,"ledger":[{"year":2027,"event":{"stored":[476,"collection"]}},{"year":2027,"event":{"tested":{"seeds":50,"sprouted":49}}},{"year":2034,"event":{"thawed":5}}],"orders":[{"purpose":"testing","seeds":50,"author":"console"}],"is_recalled":false},{"id":72,"seeds":388,"ledger":[{"year":2000,"event":{"stored":[473,"collection"]}},{"year":2020,"event":{"tested":{"seeds":50,"sprouted":28}}},{"year":2031,"event":{"sown":{"seeds":160,"sprouted":38}}},{"year":2031,"event":{"retired":263}},{"year":2031,"event":{"stored":[388,"harvest"]}},{"year":2034,"event":{"thawed":5}}],"orders":[],"is_recalled":false},{"id":73,"seeds":281,"ledger":[{"year":2029,"event":{"stored":[401,"collection"]}},{"year":2031,"event":{"shipped":[120,"university"]}},{"year":2034,"event":{"thawed":5}}],"orders":[],"is_recalled":false},{"id":74,"seeds":532,"ledger":[{"year":2012,"event":{"stored":[582,"collection"]}},{"year":2034,"event":{"thawed":5}},{"year":2035,"event":{"tested":{"seeds":50,"sprouted":44}}}],"orders":[],"is_recalled":false},{"id":75,"seeds":1052,"ledger":[{"year":2012,"event":{"stored":[1152,"collection"]}},{"year":2024,"event":{"tested":{"seeds":50,"sprouted":43}}},{"year":2034,"event":{"thawed":5}},{"year":2035,"event":{"tested":{"seeds":50,"sprouted":40}}}],"orders":[],"is_recalled":false},{"id":76,"seeds":468,"ledger":[{"year":2027,"event":{"stored":[838,"collection"]}},{"year":2034,"event":{"thawed":5}},{"year":2036,"event":{"tested":{"seeds":50,"sprouted":7}}},{"year":2037,"event":{"sown":{"seeds":320,"sprouted":34}}}],"orders":[],"is_recalled":false},{"id":77,"seeds":700,"ledger":[{"year":2013,"event":{"stored":[950,"collection"]}},{"year":2022,"event":{"tested":{"seeds":50,"sprouted":46}}},{"year":2034,"event":{"thawed":5}},{"year":2036,"event":{"shipped":[150,"farmers"]}},{"year":2036,"event":{"tested":{"seeds":50,"sprouted":18}}}],"orders":[],"is_recalled":false},{"id":78,"seeds":618,"ledger":[{"year":2027,"event":{"stored":[768,"collection"]}},{"year":2028,"event":{"tested":{"seeds":50,"sprouted":46}}},{"year":2034,"event":{"thawed":5}},{"year":2035,"event":{"tested":{"seeds":50,"sprouted":37}}},{"year":2039,"event":{"tested":{"seeds":50,"sprouted":19}}}],"orders":[],"is_recalled":false},{"id":79,"seeds":320,"ledger":[{"year":2027,"event":{"stored":[982,"collection"]}},{"year":2034,"event":{"thawed":5}},{"year":2035,"event":{"deposited":320}},{"year":2036,"event":{"tested":{"seeds":50,"sprouted":24}}},{"year":2038,"event":{"shipped":[100,"chef"]}},{"year":2040,"event":{"retired":512}},{"year":2040,"event":{"stored":[320,"arctic"]}}],"orders":[],"is_recalled":false},{"id":80,"seeds":700,"ledger":[{"year":2013,"event":{"stored":[969,"collection"]}},{"year":2024,"event":{"tested":{"seeds":50,"sprouted":34}}},{"year":2030,"event":{"tested":{"seeds":50,"sprouted":18}}},{"year":2031,"event":{"sown":{"seeds":320,"sprouted":122}}},{"year":2031,"event":{"retired":549}},{"year":2031,"event":{"stored":[750,"harvest"]}},{"year":2034,"event":{"thawed":5}},{"year":2037,"event":{"tested":{"seeds":50,"sprouted":33}}}],"orders":[{"purpose":"testing","seeds":50,"author":"console"}],"is_recalled":false},{"id":81,"seeds":872,"ledger":[{"year":2007,"event":{"stored":[505,"collection"]}},{"year":2024,"event":{"tested":{"seeds":50,"sprouted":31}}},{"year":2033,"event":{"sown":{"seeds":320,"sprouted":168}}},{"year":2033,"event":{"retired":135}},{"year":2033,"event":{"stored":[1242,"harvest"]}},{"year":2034,"event":{"thawed":5}},{"year":2036,"event":{"deposited":320}},{"year":2038,"event":{"tested":{"seeds":50,"sprouted":37}}}],"orders":[],"is_recalled":false},{"id":82,"seeds":330,"ledger":[{"year":2020,"event":{"stored":[380,"collection"]}},{"year":2021,"event":{"tested":{"seeds":50,"sprouted":49}}}],"orders":[],"is_recalled":false},{"id":83,"seeds":822,"ledger":[{"year":2029,"event":{"stored":[864,"collection"]}},{"year":2029,"event":{"tested":{"seeds":50,"sprouted":46}}},{"year":2034,"event":{"thawed":5}},{"year":2036,"event":{"tested":{"seeds":50,"sprouted":20}}},{"year":2039,"event":{"sown":{"seeds":320,"sprouted":119}}},{"year":2039,"event":{"retired":444}},{"year":2039,"event":{"stored":[822,"harvest"]}}],"orders":[],"is_recalled":false},{"id":84,"seeds":330,"ledger":[{"year":2012,"event":{"stored":[400,"collection"]}},{"year":2031,"event":{"tested":{"seeds":50,"sprouted":41}}},{"year":2034,"event":{"thawed":5}},{"year":2039,"event":{"tested":{"seeds":20,"sprouted":14}}}],"orders":[],"is_recalled":false},{"id":85,"seeds":428,"ledger":[{"year":2023,"event":{"stored":[678,"collection"]}},{"year":2033,"event":{"shipped":[50,"chef"]}},{"year":2034,"event":{"tested":{"seeds":50,"sprouted":28}}},{"year":2035,"event":{"shipped":[150,"farmers"]}}],"orders":[],"is_recalled":false},{"id":86,"seeds":623,"ledger":[{"year":2009,"event":{"stored":[1257,"collection"]}},{"year":2029,"event":{"tested":{"seeds":50,"sprouted":26}}},{"year":2036,"event":{"sown":{"seeds":320,"sprouted":108}}},{"year":2036,"event":{"retired":887}},{"year":2036,"event":{"stored":[943,"harvest"]}},{"year":2039,"event":{"deposited":320}}],"orders":[],"is_recalled":false},{"id":87,"seeds":989,"ledger":[{"year":2004,"event":{"stored":[502,"collection"]}},{"year":2030,"event":{"sown":{"seeds":320,"sprouted":205}}},{"year":2030,"event":{"retired":182}},{"year":2030,"event":{"stored":[1000,"harvest"]}},{"year":2034,"event":{"thawed":5}},{"year":2035,"event":{"deposited":320}},{"year":2037,"event":{"tested":{"seeds":50,"sprouted":13}}},{"year":2038,"event":{"sown":{"seeds":320,"sprouted":68}}},{"year":2038,"event":{"retired":310}},{"year":2038,"event":{"stored":[989,"harvest"]}}],"orders":[],"is_recalled":false},{"id":88,"seeds":625,"ledger":[{"year":2023,"event":{"stored":[556,"collection"]}},{"year":2023,"event":{"tested":{"seeds":50,"sprouted":49}}},{"year":2034,"event":{"tested":{"seeds":50,"sprouted":33}}},{"year":2034,"event":{"thawed":5}},{"year":2035,"event":{"tested":{"seeds":50,"sprouted":18}}},{"year":2039,"event":{"sown":{"seeds":320,"sprouted":41}}},{"year":2039,"event":{"retired":86}},{"year":2039,"event":{"stored":[625,"harvest"]}}],"orders":[],"is_recalled":false},{"id":89,"seeds":498,"ledger":[{"year":2011,"event":{"stored":[1152,"collection"]}},{"year":2027,"event":{"tested":{"seeds":50,"sprouted":34}}},{"year":2033,"event":{"tested":{"seeds":50,"sprouted":18}}},{"year":2040,"event":{"sown":{"seeds":320,"sprouted":57}}},{"year":2040,"event":{"retired":732}},{"year":2040,"event":{"stored":[498,"harvest"]}}],"orders":[],"is_recalled":false},{"id":90,"seeds":19,"ledger":[{"year":2018,"event":{"stored":[409,"collection"]}},{"year":2021,"event":{"tested":{"seeds":50,"sprouted":47}}},{"year":2034,"event":{"tested":{"seeds":20,"sprouted":3}}},{"year":2035,"event":{"sown":{"seeds":320,"sprouted":49}}},{"year":2035,"event":{"ruined":"voles"}}],"orders":[],"is_recalled":false},{"id":91,"seeds":709,"ledger":[{"year":2028,"event":{"stored":[1129,"collection"]}},{"year":2028,"event":{"tested":{"seeds":50,"sprouted":49}}},{"year":2034,"event":{"thawed":5}},{"year":2035,"event":{"deposited":320}},{"year":2037,"event":{"tested":{"seeds":50,"sprouted":42}}}],"orders":[],"is_recalled":false},{"id":92,"seeds":557,"ledger":[{"year":2011,"event":{"stored":[806,"collection"]}},{"year":2031,"event":{"tested":{"seeds":50,"sprouted":24}}},{"year":2040,"event":{"sown":{"seeds":320,"sprouted":61}}},{"year":2040,"event":{"retired":436}},{"year":2040,"event":{"stored":[557,"harvest"]}}],"orders":[],"is_recalled":false},{"id":93,"seeds":450,"ledger":[{"year":2022,"event":{"stored":[550,"collection"]}},{"year":2029,"event":{"tested":{"seeds":50,"sprouted":44}}},{"year":2034,"event":{"thawed":5}},{"year":2035,"event":{"tested":{"seeds":50,"sprouted":34}}}],"orders":[],"is_recalled":false},{"id":94,"seeds":881,"ledger":[{"year":2009,"event":{"stored":[931,"collection"]}},{"year":2031,"event":{"tested":{"seeds":50,"sprouted":28}}}],"orders":[],"is_recalled":false},{"id":95,"seeds":442,"ledger":[{"year":2022,"event":{"stored":[572,"collection"]}},{"year":2022,"event":{"tested":{"seeds":50,"sprouted":47}}},{"year":2034,"event":{"shipped":[30,"school"]}},{"year":2034,"event":{"thawed":5}},{"year":2035,"event":{"tested":{"seeds":50,"sprouted":28}}}],"orders":[],"is_recalled":false},{"id":96,"seeds":527,"ledger":[{"year":2029,"event":{"stored":[947,"collection"]}},{"year":2029,"event":{"tested":{"seeds":50,"sprouted":48}}},{"year":2034,"event":{"thawed":5}},{"year":2036,"event":{"deposited":320}},{"year":2037,"event":{"tested":{"seeds":50,"sprouted":41}}}],"orders":[],"is_recalled":false},{"id":97,"seeds":698,"ledger":[{"year":2024,"event":{"stored":[748,"collection"]}},{"year":2034,"event":{"thawed":5}},{"year":2035,"event":{"tested":{"seeds":50,"sprouted":46}}}],"orders":[],"is_recalled":false},{"id":98,"seeds":523,"ledger":[{"year":2026,"event":{"stored":[1267,"collection"]}},{"year":2027,"event":{"tested":{"seeds":50,"sprouted":46}}},{"year":2034,"event":{"deposited":320}},{"year":2034,"event":{"thawed":5}},{"year":2036,"event":{"tested":{"seeds":50,"sprouted":12}}},{"year":2037,"event":{"sown":{"seeds":320,"sprouted":52}}},{"year":2037,"event":{"ruined":"drought"}},{"year":2038,"event":{"sown":{"seeds":320,"sprouted":49}}},{"year":2038,"event":{"retired":207}},{"year":2038,"event":{"stored":[523,"harvest"]}}],"orders":[],"is_recalled":false},{"id":99,"seeds":846,"ledger":[{"year":2016,"event":{"stored":[896,"collection"]}},{"year":2033,"event":{"tested":{"seeds":50,"sprouted":24}}}],"orders":[],"is_recalled":false},{"id":100,"seeds":364,"ledger":[{"year":2023,"event":{"stored":[464,"collection"]}},{"year":2026,"event":{"tested":{"seeds":50,"sprouted":46}}},{"year":2034,"event":{"thawed":5}},{"year":2035,"event":{"tested":{"seeds":50,"sprouted":22}}}],"orders":[],"is_recalled":false},{"id":101,"seeds":455,"ledger":[{"year":2023,"event":{"stored":[505,"collection"]}},{"year":2034,"event":{"thawed":5}},{"year":2035,"event":{"tested":{"seeds":50,"sprouted":30}}}],"orders":[],"is_recalled":false},{"id":102,"seeds":556,"ledger":[{"year":2012,"event":{"stored":[1120,"collection"]}},{"year":2031,"event":{"tested":{"seeds":50,"sprouted":12}}},{"year":2032,"event":{"sown":{"seeds":320,"sprouted":67}}},{"year":2032,"event":{"retired":750}},{"year":2032,"event":{"stored":[926,"harvest"]}},{"year":2034,"event":{"thawed":5}},{"year":2036,"event":{"deposited":320}},{"year":2038,"event":{"tested":{"seeds":50,"sprouted":25}}}],"orders":[],"is_recalled":true},{"id":103,"seeds":320,"ledger":[{"year":2022,"event":{"stored":[1152,"collection"]}},{"year":2027,"event":{"tested":{"seeds":50,"sprouted":42}}},{"year":2031,"event":{"deposited":320}},{"year":2032,"event":{"tested":{"seeds":50,"sprouted":35}}},{"year":2036,"event":{"tested":{"seeds":50,"sprouted":24}}},{"year":2037,"event":{"shipped":[60,"school"]}},{"year":2040,"event":{"retired":622}},{"year":2040,"event":{"stored":[320,"arctic"]}}],"orders":[],"is_recalled":false},{"id":104,"seeds":652,"ledger":[{"year":2025,"event":{"stored":[1072,"collection"]}},{"year":2026,"event":{"tested":{"seeds":50,"sprouted":46}}},{"year":2034,"event":{"deposited":320}},{"year":2034,"event":{"thawed":5}},{"year":2035,"event":{"tested":{"seeds":50,"sprouted":4}}}],"orders":[],"is_recalled":false},{"id":105,"seeds":353,"ledger":[{"year":2015,"event":{"stored":[433,"collection"]}},{"year":2034,"event":{"thawed":5}},{"year":2035,"event":{"shipped":[30,"school"]}},{"year":2035,"event":{"tested":{"seeds":50,"sprouted":28}}}],"orders":[],"is_recalled":false},{"id":106,"seeds":449,"ledger":[{"year":2009,"event":{"stored":[499,"collection"]}},{"year":2033,"event":{"tested":{"seeds":50,"sprouted":44}}},{"year":2034,"event":{"thawed":5}}],"orders":[],"is_recalled":false},{"id":107,"seeds":448,"ledger":[{"year":2022,"event":{"stored":[608,"collection"]}},{"year":2028,"event":{"tested":{"seeds":50,"sprouted":37}}},{"year":2031,"event":{"tested":{"seeds":50,"sprouted":28}}},{"year":2033,"event":{"sown":{"seeds":122,"sprouted":59}}},{"year":2033,"event":{"retired":386}},{"year":2033,"event":{"stored":[608,"harvest"]}},{"year":2034,"event":{"thawed":5}},{"year":2039,"event":{"deposited":160}}],"orders":[],"is_recalled":false},{"id":108,"seeds":168,"ledger":[{"year":2018,"event":{"stored":[188,"collection"]}},{"year":2034,"event":{"thawed":5}},{"year":2036,"event":{"tested":{"seeds":20,"sprouted":9}}}],"orders":[],"is_recalled":false},{"id":109,"seeds":258,"ledger":[{"year":2024,"event":{"stored":[308,"collection"]}},{"year":2034,"event":{"thawed":5}},{"year":2038,"event":{"tested":{"seeds":50,"sprouted":32}}}],"orders":[],"is_recalled":false},{"id":110,"seeds":354,"ledger":[{"year":2015,"event":{"stored":[564,"collection"]}},{"year":2033,"event":{"deposited":160}},{"year":2034,"event":{"thawed":5}},{"year":2035,"event":{"tested":{"seeds":50,"sprouted":3}}}],"orders":[],"is_recalled":false},{"id":111,"seeds":367,"ledger":[{"year":2023,"event":{"stored":[587,"collection"]}},{"year":2023,"event":{"tested":{"seeds":50,"sprouted":46}}},{"year":2033,"event":{"shipped":[120,"university"]}},{"year":2034,"event":{"thawed":5}},{"year":2038,"event":{"tested":{"seeds":50,"sprouted":43}}}],"orders":[],"is_recalled":false},{"id":112,"seeds":334,"ledger":[{"year":1992,"event":{"stored":[382,"collection"]}},{"year":2030,"event":{"tested":{"seeds":50,"sprouted":15}}},{"year":2033,"event":{"sown":{"seeds":160,"sprouted":33}}},{"year":2033,"event":{"retired":172}},{"year":2033,"event":{"stored":[454,"harvest"]}},{"year":2034,"event":{"thawed":5}},{"year":2038,"event":{"shipped":[120,"university"]}}],"orders":[],"is_recalled":false},{"id":113,"seeds":346,"ledger":[{"year":2002,"event":{"stored":[214,"collection"]}},{"year":2029,"event":{"tested":{"seeds":50,"sprouted":27}}},{"year":2040,"event":{"sown":{"seeds":160,"sprouted":53}}},{"year":2040,"event":{"retired":4}},{"year":2040,"event":{"stored":[346,"harvest"]}}],"orders":[],"is_recalled":false},{"id":114,"seeds":258,"ledger":[{"year":2029,"event":{"stored":[388,"collection"]}},{"year":2029,"event":{"tested":{"seeds":50,"sprouted":50}}},{"year":2034,"event":{"thawed":5}},{"year":2039,"event":{"shipped":[30,"school"]}},{"year":2040,"event":{"tested":{"seeds":50,"sprouted":35}}}],"orders":[],"is_recalled":false},{"id":115,"seeds":622,"ledger":[{"year":2015,"event":{"stored":[187,"collection"]}},{"year":2034,"event":{"thawed":5}},{"year":2035,"event":{"tested":{"seeds":20,"sprouted":9}}},{"year":2040,"event":{"sown":{"seeds":160,"sprouted":46}}},{"year":2040,"event":{"retired":7}},{"year":2040,"event":{"stored":[622,"harvest"]}}],"orders":[],"is_recalled":false},{"id":116,"seeds":226,"ledger":[{"year":2009,"event":{"stored":[326,"collection"]}},{"year":2029,"event":{"tested":{"seeds":50,"sprouted":38}}},{"year":2034,"event":{"thawed":5}},{"year":2037,"event":{"tested":{"seeds":50,"sprouted":25}}}],"orders":[],"is_recalled":false},{"id":117,"seeds":161,"ledger":[{"year":1998,"event":{"stored":[211,"collection"]}},{"year":2030,"event":{"tested":{"seeds":50,"sprouted":37}}},{"year":2034,"event":{"thawed":5}}],"orders":[],"is_recalled":false},{"id":118,"seeds":311,"ledger":[{"year":2022,"event":{"stored":[321,"collection"]}},{"year":2034,"event":{"thawed":5}},{"year":2038,"event":{"tested":{"seeds":50,"sprouted":11}}},{"year":2039,"event":{"sown":{"seeds":160,"sprouted":34}}},{"year":2039,"event":{"retired":111}},{"year":2039,"event":{"stored":[311,"harvest"]}}],"orders":[],"is_recalled":false},{"id":119,"seeds":239,"ledger":[{"year":2025,"event":{"stored":[339,"collection"]}},{"year":2027,"event":{"tested":{"seeds":50,"sprouted":48}}},{"year":2034,"event":{"thawed":5}},{"year":2039,"event":{"tested":{"seeds":50,"sprouted":33}}}],"orders":[],"is_recalled":false},{"id":120,"seeds":358,"ledger":[{"year":1978,"event":{"stored":[408,"collection"]}},{"year":2020,"event":{"tested":{"seeds":50,"sprouted":42}}}],"orders":[],"is_recalled":false},{"id":121,"seeds":168,"ledger":[{"year":1993,"event":{"stored":[188,"collection"]}},{"year":2034,"event":{"tested":{"seeds":20,"sprouted":14}}}],"orders":[],"is_recalled":false},{"id":122,"seeds":226,"ledger":[{"year":1970,"event":{"stored":[276,"collection"]}},{"year":2019,"event":{"tested":{"seeds":50,"sprouted":30}}}],"orders":[],"is_recalled":false},{"id":123,"seeds":332,"ledger":[{"year":1996,"event":{"stored":[382,"collection"]}},{"year":2037,"event":{"tested":{"seeds":50,"sprouted":33}}}],"orders":[{"purpose":{"shipping":"farmers"},"seeds":150,"author":"console"}],"is_recalled":false},{"id":124,"seeds":553,"ledger":[{"year":2017,"event":{"stored":[553,"collection"]}}],"orders":[{"purpose":"depositing","seeds":160,"author":"console"}],"is_recalled":false},{"id":125,"seeds":586,"ledger":[{"year":1999,"event":{"stored":[249,"collection"]}},{"year":2024,"event":{"tested":{"seeds":50,"sprouted":28}}},{"year":2036,"event":{"sown":{"seeds":160,"sprouted":56}}},{"year":2036,"event":{"retired":39}},{"year":2036,"event":{"stored":[586,"harvest"]}}],"orders":[],"is_recalled":false},{"id":126,"seeds":354,"ledger":[{"year":2017,"event":{"stored":[404,"collection"]}},{"year":2019,"event":{"tested":{"seeds":50,"sprouted":48}}}],"orders":[],"is_recalled":false},{"id":127,"seeds":196,"ledger":[{"year":2026,"event":{"stored":[196,"collection"]}}],"orders":[],"is_recalled":false},{"id":128,"seeds":572,"ledger":[{"year":1986,"event":{"stored":[622,"collection"]}},{"year":2033,"event":{"tested":{"seeds":50,"sprouted":18}}}],"orders":[],"is_recalled":false},{"id":129,"seeds":414,"ledger":[{"year":1981,"event":{"stored":[464,"collection"]}},{"year":2029,"event":{"tested":{"seeds":50,"sprouted":42}}}],"orders":[],"is_recalled":false},{"id":130,"seeds":463,"ledger":[{"year":2029,"event":{"stored":[513,"collection"]}},{"year":2029,"event":{"tested":{"seeds":50,"sprouted":45}}}],"orders":[],"is_recalled":false},{"id":131,"seeds":334,"ledger":[{"year":2004,"event":{"stored":[384,"collection"]}},{"year":2040,"event":{"tested":{"seeds":50,"sprouted":43}}}],"orders":[],"is_recalled":false},{"id":132,"seeds":172,"ledger":[{"year":2016,"event":{"stored":[222,"collection"]}},{"year":2020,"event":{"tested":{"seeds":50,"sprouted":49}}}],"orders":[],"is_recalled":false},{"id":133,"seeds":160,"ledger":[{"year":1995,"event":{"stored":[480,"collection"]}},{"year":2035,"event":{"shipped":[120,"university"]}},{"year":2036,"event":{"shipped":[200,"breeder"]}}],"orders":[],"is_recalled":false},{"id":134,"seeds":198,"ledger":[{"year":2017,"event":{"stored":[198,"collection"]}}],"orders":[],"is_recalled":false},{"id":135,"seeds":620,"ledger":[{"year":2027,"event":{"stored":[1020,"collection"]}},{"year":2027,"event":{"tested":{"seeds":50,"sprouted":50}}},{"year":2030,"event":{"shipped":[30,"school"]}},{"year":2039,"event":{"deposited":320}}],"orders":[{"purpose":"testing","seeds":50,"author":"console"}],"is_recalled":false},{"id":136,"seeds":667,"ledger":[{"year":2012,"event":{"stored":[777,"collection"]}},{"year":2031,"event":{"shipped":[60,"savers"]}},{"year":2034,"event":{"tested":{"seeds":50,"sprouted":28}}}],"orders":[],"is_recalled":false},{"id":137,"seeds":570,"ledger":[{"year":2001,"event":{"stored":[620,"collection"]}},{"year":2031,"event":{"tested":{"seeds":50,"sprouted":38}}}],"orders":[],"is_recalled":false},{"id":138,"seeds":687,"ledger":[{"year":2026,"event":{"stored":[937,"collection"]}},{"year":2028,"event":{"tested":{"seeds":50,"sprouted":48}}},{"year":2031,"event":{"shipped":[200,"breeder"]}}],"orders":[],"is_recalled":false},{"id":139,"seeds":996,"ledger":[{"year":2012,"event":{"stored":[921,"collection"]}},{"year":2034,"event":{"tested":{"seeds":50,"sprouted":19}}},{"year":2037,"event":{"sown":{"seeds":320,"sprouted":96}}},{"year":2037,"event":{"retired":551}},{"year":2037,"event":{"stored":[996,"harvest"]}}],"orders":[{"purpose":"depositing","seeds":320,"author":"console"}],"is_recalled":false},{"id":140,"seeds":676,"ledger":[{"year":2025,"event":{"stored":[1046,"collection"]}},{"year":2026,"event":{"tested":{"seeds":50,"sprouted":48}}},{"year":2038,"event":{"deposited":320}}],"orders":[{"purpose":"testing","seeds":50,"author":"console"}],"is_recalled":false},{"id":141,"seeds":325,"ledger":[{"year":2025,"event":{"stored":[425,"collection"]}},{"year":2028,"event":{"tested":{"seeds":50,"sprouted":45}}},{"year":2038,"event":{"tested":{"seeds":50,"sprouted":42}}}],"orders":[],"is_recalled":false},{"id":142,"seeds":904,"ledger":[{"year":2010,"event":{"stored":[1036,"collection"]}},{"year":2022,"event":{"tested":{"seeds":50,"sprouted":33}}},{"year":2030,"event":{"tested":{"seeds":50,"sprouted":18}}},{"year":2031,"event":{"sown":{"seeds":320,"sprouted":130}}},{"year":2031,"event":{"retired":616}},{"year":2031,"event":{"stored":[1224,"harvest"]}},{"year":2040,"event":{"deposited":320}}],"orders":[],"is_recalled":false},{"id":143,"seeds":815,"ledger":[{"year":2003,"event":{"stored":[915,"collection"]}},{"year":2031,"event":{"tested":{"seeds":50,"sprouted":33}}},{"year":2040,"event":{"tested":{"seeds":50,"sprouted":29}}}],"orders":[],"is_recalled":false},{"id":144,"seeds":862,"ledger":[{"year":2029,"event":{"stored":[1232,"collection"]}},{"year":2029,"event":{"tested":{"seeds":50,"sprouted":48}}},{"year":2039,"event":{"deposited":320}}],"orders":[],"is_recalled":false},{"id":145,"seeds":836,"ledger":[{"year":1991,"event":{"stored":[956,"collection"]}},{"year":2030,"event":{"shipped":[240,"university"]}},{"year":2030,"event":{"sown":{"seeds":320,"sprouted":139}}},{"year":2030,"event":{"retired":396}},{"year":2030,"event":{"stored":[1156,"harvest"]}},{"year":2040,"event":{"deposited":320}}],"orders":[],"is_recalled":false},{"id":146,"seeds":491,"ledger":[{"year":2016,"event":{"stored":[1276,"collection"]}},{"year":2028,"event":{"tested":{"seeds":50,"sprouted":34}}},{"year":2032,"event":{"tested":{"seeds":50,"sprouted":27}}},{"year":2038,"event":{"sown":{"seeds":320,"sprouted":55}}},{"year":2038,"event":{"retired":856}},{"year":2038,"event":{"stored":[491,"harvest"]}}],"orders":[],"is_recalled":false},{"id":147,"seeds":533,"ledger":[{"year":1998,"event":{"stored":[1260,"collection"]}},{"year":2020,"event":{"tested":{"seeds":50,"sprouted":33}}},{"year":2031,"event":{"tested":{"seeds":50,"sprouted":12}}},{"year":2032,"event":{"sown":{"seeds":320,"sprouted":61}}},{"year":2032,"event":{"retired":840}},{"year":2032,"event":{"stored":[533,"harvest"]}}],"orders":[],"is_recalled":false},{"id":148,"seeds":487,"ledger":[{"year":2008,"event":{"stored":[537,"collection"]}},{"year":2033,"event":{"tested":{"seeds":50,"sprouted":43}}}],"orders":[],"is_recalled":false},{"id":149,"seeds":332,"ledger":[{"year":2012,"event":{"stored":[332,"collection"]}}],"orders":[],"is_recalled":false},{"id":150,"seeds":98,"ledger":[{"year":1996,"event":{"stored":[518,"collection"]}},{"year":2025,"event":{"tested":{"seeds":50,"sprouted":34}}},{"year":2038,"event":{"tested":{"seeds":50,"sprouted":7}}},{"year":2039,"event":{"sown":{"seeds":320,"sprouted":79}}},{"year":2039,"event":{"ruined":"blight"}}],"orders":[],"is_recalled":false},{"id":151,"seeds":242,"ledger":[{"year":2021,"event":{"stored":[662,"collection"]}},{"year":2023,"event":{"tested":{"seeds":50,"sprouted":48}}},{"year":2039,"event":{"tested":{"seeds":50,"sprouted":18}}},{"year":2040,"event":{"sown":{"seeds":320,"sprouted":95}}},{"year":2040,"event":{"ruined":"blight"}}],"orders":[],"is_recalled":false},{"id":152,"seeds":602,"ledger":[{"year":2029,"event":{"stored":[972,"collection"]}},{"year":2029,"event":{"tested":{"seeds":50,"sprouted":50}}},{"year":2040,"event":{"deposited":320}}],"orders":[],"is_recalled":false},{"id":153,"seeds":403,"ledger":[{"year":2028,"event":{"stored":[403,"collection"]}}],"orders":[],"is_recalled":false},{"id":154,"seeds":1179,"ledger":[{"year":1991,"event":{"stored":[812,"collection"]}},{"year":2023,"event":{"tested":{"seeds":50,"sprouted":24}}},{"year":2034,"event":{"sown":{"seeds":320,"sprouted":81}}},{"year":2034,"event":{"retired":442}},{"year":2034,"event":{"stored":[1179,"harvest"]}}],"orders":[{"purpose":"depositing","seeds":320,"author":"console"}],"is_recalled":false},{"id":155,"seeds":444,"ledger":[{"year":2028,"event":{"stored":[444,"collection"]}}],"orders":[],"is_recalled":false},{"id":156,"seeds":599,"ledger":[{"year":2026,"event":{"stored":[649,"collection"]}},{"year":2026,"event":{"tested":{"seeds":50,"sprouted":46}}}],"orders":[{"purpose":"testing","seeds":50,"author":"console"}],"is_recalled":false},{"id":157,"seeds":645,"ledger":[{"year":2016,"event":{"stored":[745,"collection"]}},{"year":2025,"event":{"tested":{"seeds":50,"sprouted":44}}},{"year":2038,"event":{"tested":{"seeds":50,"sprouted":24}}}],"orders":[],"is_recalled":false},{"id":158,"seeds":503,"ledger":[{"year":2016,"event":{"stored":[873,"collection"]}},{"year":2034,"event":{"deposited":320}},{"year":2037,"event":{"tested":{"seeds":50,"sprouted":46}}}],"orders":[],"is_recalled":false},{"id":159,"seeds":426,"ledger":[{"year":2011,"event":{"stored":[476,"collection"]}},{"year":2033,"event":{"tested":{"seeds":50,"sprouted":33}}}],"orders":[{"purpose":"testing","seeds":50,"author":"console"}],"is_recalled":false},{"id":160,"seeds":978,"ledger":[{"year":2004,"event":{"stored":[1078,"collection"]}},{"year":2021,"event":{"tested":{"seeds":50,"sprouted":40}}},{"year":2034,"event":{"tested":{"seeds":50,"sprouted":34}}}],"orders":[],"is_recalled":false},{"id":161,"seeds":658,"ledger":[{"year":2005,"event":{"stored":[697,"collection"]}},{"year":2032,"event":{"tested":{"seeds":50,"sprouted":13}}},{"year":2033,"event":{"sown":{"seeds":320,"sprouted":53}}},{"year":2033,"event":{"retired":327}},{"year":2033,"event":{"stored":[658,"harvest"]}}],"orders":[],"is_recalled":false},{"id":162,"seeds":558,"ledger":[{"year":2021,"event":{"stored":[1008,"collection"]}},{"year":2023,"event":{"tested":{"seeds":50,"sprouted":49}}},{"year":2036,"event":{"shipped":[30,"school"]}},{"year":2038,"event":{"deposited":320}},{"year":2040,"event":{"tested":{"seeds":50,"sprouted":39}}}],"orders":[],"is_recalled":false},{"id":163,"seeds":616,"ledger":[{"year":1993,"event":{"stored":[704,"collection"]}},{"year":2025,"event":{"tested":{"seeds":50,"sprouted":22}}},{"year":2035,"event":{"sown":{"seeds":320,"sprouted":70}}},{"year":2035,"event":{"retired":334}},{"year":2035,"event":{"stored":[616,"harvest"]}}],"orders":[],"is_recalled":false},{"id":164,"seeds":353,"ledger":[{"year":2009,"event":{"stored":[403,"collection"]}},{"year":2033,"event":{"tested":{"seeds":50,"sprouted":30}}}],"orders":[],"is_recalled":false},{"id":165,"seeds":632,"ledger":[{"year":2025,"event":{"stored":[732,"collection"]}},{"year":2032,"event":{"tested":{"seeds":50,"sprouted":45}}},{"year":2037,"event":{"tested":{"seeds":50,"sprouted":47}}}],"orders":[],"is_recalled":false},{"id":166,"seeds":776,"ledger":[{"year":2025,"event":{"stored":[649,"collection"]}},{"year":2029,"event":{"tested":{"seeds":50,"sprouted":43}}},{"year":2032,"event":{"tested":{"seeds":50,"sprouted":30}}},{"year":2033,"event":{"sown":{"seeds":178,"sprouted":90}}},{"year":2033,"event":{"retired":371}},{"year":2033,"event":{"stored":[826,"harvest"]}},{"year":2039,"event":{"tested":{"seeds":50,"sprouted":45}}}],"orders":[],"is_recalled":false},{"id":167,"seeds":550,"ledger":[{"year":2025,"event":{"stored":[428,"collection"]}},{"year":2025,"event":{"tested":{"seeds":50,"sprouted":46}}},{"year":2032,"event":{"tested":{"seeds":50,"sprouted":24}}},{"year":2033,"event":{"sown":{"seeds":267,"sprouted":120}}},{"year":2033,"event":{"retired":61}},{"year":2033,"event":{"stored":[920,"harvest"]}},{"year":2034,"event":{"deposited":320}},{"year":2039,"event":{"tested":{"seeds":50,"sprouted":42}}}],"orders":[],"is_recalled":false},{"id":168,"seeds":532,"ledger":[{"year":2028,"event":{"stored":[582,"collection"]}},{"year":2034,"event":{"tested":{"seeds":50,"sprouted":48}}}],"orders":[{"purpose":"testing","seeds":50,"author":"console"}],"is_recalled":false},{"id":169,"seeds":684,"ledger":[{"year":2022,"event":{"stored":[700,"collection"]}},{"year":2031,"event":{"tested":{"seeds":50,"sprouted":35}}},{"year":2034,"event":{"tested":{"seeds":50,"sprouted":28}}},{"year":2037,"event":{"sown":{"seeds":276,"sprouted":135}}},{"year":2037,"event":{"retired":324}},{"year":2037,"event":{"stored":[684,"harvest"]}}],"orders":[],"is_recalled":false},{"id":170,"seeds":908,"ledger":[{"year":2014,"event":{"stored":[1193,"collection"]}},{"year":2020,"event":{"tested":{"seeds":50,"sprouted":42}}},{"year":2030,"event":{"tested":{"seeds":50,"sprouted":27}}},{"year":2034,"event":{"sown":{"seeds":320,"sprouted":117}}},{"year":2034,"event":{"retired":773}},{"year":2034,"event":{"stored":[1278,"harvest"]}},{"year":2035,"event":{"deposited":320}},{"year":2040,"event":{"tested":{"seeds":50,"sprouted":39}}}],"orders":[],"is_recalled":false},{"id":171,"seeds":464,"ledger":[{"year":2029,"event":{"stored":[934,"collection"]}},{"year":2029,"event":{"tested":{"seeds":50,"sprouted":47}}},{"year":2031,"event":{"deposited":320}},{"year":2035,"event":{"tested":{"seeds":50,"sprouted":43}}},{"year":2039,"event":{"tested":{"seeds":50,"sprouted":42}}}],"orders":[],"is_recalled":false},{"id":172,"seeds":818,"ledger":[{"year":2026,"event":{"stored":[1238,"collection"]}},{"year":2031,"event":{"deposited":320}},{"year":2032,"event":{"tested":{"seeds":50,"sprouted":46}}},{"year":2038,"event":{"tested":{"seeds":50,"sprouted":39}}}],"orders":[],"is_recalled":false},{"id":173,"seeds":588,"ledger":[{"year":2029,"event":{"stored":[1008,"collection"]}},{"year":2029,"event":{"tested":{"seeds":50,"sprouted":47}}},{"year":2032,"event":{"deposited":320}},{"year":2035,"event":{"tested":{"seeds":50,"sprouted":48}}}],"orders":[],"is_recalled":false},{"id":174,"seeds":546,"ledger":[{"year":2019,"event":{"stored":[345,"collection"]}},{"year":2030,"event":{"tested":{"seeds":20,"sprouted":12}}},{"year":2034,"event":{"sown":{"seeds":320,"sprouted":141}}},{"year":2034,"event":{"retired":5}},{"year":2034,"event":{"stored":[916,"harvest"]}},{"year":2035,"event":{"deposited":320}},{"year":2040,"event":{"tested":{"seeds":50,"sprouted":44}}}],"orders":[],"is_recalled":false},{"id":175,"seeds":535,"ledger":[{"year":2016,"event":{"stored":[585,"collection"]}},{"year":2030,"event":{"tested":{"seeds":50,"sprouted":47}}}],"orders":[],"is_recalled":false},{"id":176,"seeds":860,"ledger":[{"year":2024,"event":{"stored":[1280,"collection"]}},{"year":2030,"event":{"deposited":320}},{"year":2031,"event":{"tested":{"seeds":50,"sprouted":48}}},{"year":2039,"event":{"tested":{"seeds":50,"sprouted":39}}}],"orders":[],"is_recalled":false},{"id":177,"seeds":647,"ledger":[{"year":2023,"event":{"stored":[1177,"collection"]}},{"year":2025,"event":{"tested":{"seeds":50,"sprouted":48}}},{"year":2031,"event":{"deposited":320}},{"year":2032,"event":{"shipped":[60,"savers"]}},{"year":2032,"event":{"tested":{"seeds":50,"sprouted":46}}},{"year":2039,"event":{"tested":{"seeds":50,"sprouted":31}}}],"orders":[],"is_recalled":false},{"id":178,"seeds":44,"ledger":[{"year":2014,"event":{"stored":[640,"collection"]}},{"year":2030,"event":{"sown":{"seeds":320,"sprouted":120}}},{"year":2030,"event":{"ruined":"drought"}},{"year":2031,"event":{"sown":{"seeds":276,"sprouted":91}}},{"year":2031,"event":{"ruined":"drought"}}],"orders":[],"is_recalled":false},{"id":179,"seeds":567,"ledger":[{"year":2025,"event":{"stored":[1017,"collection"]}},{"year":2030,"event":{"deposited":320}},{"year":2032,"event":{"tested":{"seeds":50,"sprouted":43}}},{"year":2033,"event":{"shipped":[30,"school"]}},{"year":2036,"event":{"tested":{"seeds":50,"sprouted":38}}}],"orders":[{"purpose":"testing","seeds":50,"author":"console"}],"is_recalled":false},{"id":180,"seeds":249,"ledger":[{"year":2007,"event":{"stored":[299,"collection"]}},{"year":2040,"event":{"tested":{"seeds":50,"sprouted":19}}}],"orders":[],"is_recalled":false},{"id":181,"seeds":470,"ledger":[{"year":2009,"event":{"stored":[520,"collection"]}},{"year":2028,"event":{"tested":{"seeds":50,"sprouted":42}}}],"orders":[],"is_recalled":false},{"id":182,"seeds":431,"ledger":[{"year":2028,"event":{"stored":[481,"collection"]}},{"year":2028,"event":{"tested":{"seeds":50,"sprouted":48}}}],"orders":[],"is_recalled":false},{"id":183,"seeds":226,"ledger":[{"year":2029,"event":{"stored":[476,"collection"]}},{"year":2029,"event":{"tested":{"seeds":50,"sprouted":47}}},{"year":2034,"event":{"shipped":[200,"breeder"]}}],"orders":[],"is_recalled":false},{"id":184,"seeds":280,"ledger":[{"year":1995,"event":{"stored":[566,"collection"]}},{"year":2021,"event":{"tested":{"seeds":50,"sprouted":28}}},{"year":2035,"event":{"sown":{"seeds":160,"sprouted":23}}},{"year":2035,"event":{"retired":356}},{"year":2035,"event":{"stored":[280,"harvest"]}}],"orders":[],"is_recalled":false},{"id":185,"seeds":228,"ledger":[{"year":2022,"event":{"stored":[228,"collection"]}}],"orders":[],"is_recalled":false},{"id":186,"seeds":270,"ledger":[{"year":1986,"event":{"stored":[640,"collection"]}},{"year":2032,"event":{"tested":{"seeds":50,"sprouted":7}}},{"year":2033,"event":{"sown":{"seeds":160,"sprouted":17}}},{"year":2034,"event":{"sown":{"seeds":160,"sprouted":15}}}],"orders":[],"is_recalled":false},{"id":187,"seeds":592,"ledger":[{"year":2010,"event":{"stored":[592,"collection"]}}],"orders":[{"purpose":"testing","seeds":50,"author":"console"}],"is_recalled":false},{"id":188,"seeds":398,"ledger":[{"year":2007,"event":{"stored":[448,"collection"]}},{"year":2040,"event":{"tested":{"seeds":50,"sprouted":29}}}],"orders":[],"is_recalled":false},{"id":189,"seeds":492,"ledger":[{"year":2017,"event":{"stored":[542,"collection"]}},{"year":2025,"event":{"tested":{"seeds":50,"sprouted":47}}}],"orders":[],"is_recalled":false},{"id":190,"seeds":164,"ledger":[{"year":2002,"event":{"stored":[184,"collection"]}},{"year":2038,"event":{"tested":{"seeds":20,"sprouted":14}}}],"orders":[],"is_recalled":false},{"id":191,"seeds":412,"ledger":[{"year":2012,"event":{"stored":[412,"collection"]}}],"orders":[],"is_recalled":false},{"id":192,"seeds":340,"ledger":[{"year":2015,"event":{"stored":[340,"collection"]}}],"orders":[],"is_recalled":false},{"id":193,"seeds":369,"ledger":[{"year":2012,"event":{"stored":[419,"collection"]}},{"year":2023,"event":{"tested":{"seeds":50,"sprouted":45}}}],"orders":[],"is_recalled":false},{"id":194,"seeds":161,"ledger":[{"year":1987,"event":{"stored":[211,"collection"]}},{"year":2032,"event":{"tested":{"seeds":50,"sprouted":34}}}],"orders":[],"is_recalled":false},{"id":195,"seeds":794,"ledger":[{"year":2005,"event":{"stored":[1107,"collection"]}},{"year":2030,"event":{"tested":{"seeds":50,"sprouted":19}}},{"year":2034,"event":{"sown":{"seeds":320,"sprouted":98}}},{"year":2034,"event":{"retired":737}},{"year":2034,"event":{"stored":[794,"harvest"]}}],"orders":[],"is_recalled":false},{"id":196,"seeds":545,"ledger":[{"year":2022,"event":{"stored":[915,"collection"]}},{"year":2036,"event":{"deposited":320}},{"year":2037,"event":{"tested":{"seeds":50,"sprouted":46}}}],"orders":[],"is_recalled":false},{"id":197,"seeds":1004,"ledger":[{"year":2004,"event":{"stored":[1104,"collection"]}},{"year":2022,"event":{"tested":{"seeds":50,"sprouted":43}}},{"year":2040,"event":{"tested":{"seeds":50,"sprouted":22}}}],"orders":[],"is_recalled":false},{"id":198,"seeds":376,"ledger":[{"year":2025,"event":{"stored":[476,"collection"]}},{"year":2027,"event":{"tested":{"seeds":50,"sprouted":46}}},{"year":2038,"event":{"tested":{"seeds":50,"sprouted":41}}}],"orders":[],"is_recalled":false},{"id":199,"seeds":680,"ledger":[{"year":2010,"event":{"stored":[780,"collection"]}},{"year":2027,"event":{"tested":{"seeds":50,"sprouted":41}}},{"year":2039,"event":{"tested":{"seeds":50,"sprouted":29}}}],"orders":[],"is_recalled":false},{"id":200,"seeds":796,"ledger":[{"year":2000,"event":{"stored":[1238,"collection"]}},{"year":2030,"event":{"tested":{"seeds":50,"sprouted":18}}},{"year":2035,"event":{"sown":{"seeds":320,"sprouted":80}}},{"year":2035,"event":{"retired":868}},{"year":2035,"event":{"stored":[826,"harvest"]}},{"year":2040,"event":{"shipped":[30,"school"]}}],"orders":[],"is_recalled":false},{"id":201,"seeds":335,"ledger":[{"year":2019,"event":{"stored":[355,"collection"]}},{"year":2036,"event":{"tested":{"seeds":20,"sprouted":15}}}],"orders":[],"is_recalled":false},{"id":202,"seeds":321,"ledger":[{"year":2029,"event":{"stored":[371,"collection"]}},{"year":2029,"event":{"tested":{"seeds":50,"sprouted":49}}}],"orders":[],"is_recalled":false},{"id":203,"seeds":551,"ledger":[{"year":2021,"event":{"stored":[601,"collection"]}},{"year":2037,"event":{"tested":{"seeds":50,"sprouted":44}}}],"orders":[],"is_recalled":false},{"id":204,"seeds":616,"ledger":[{"year":2029,"event":{"stored":[1036,"collection"]}},{"year":2029,"event":{"tested":{"seeds":50,"sprouted":50}}},{"year":2037,"event":{"deposited":320}},{"year":2040,"event":{"tested":{"seeds":50,"sprouted":35}}}],"orders":[],"is_recalled":false},{"id":205,"seeds":55,"ledger":[{"year":2012,"event":{"stored":[425,"collection"]}},{"year":2032,"event":{"tested":{"seeds":50,"sprouted":19}}},{"year":2036,"event":{"sown":{"seeds":320,"sprouted":33}}}],"orders":[],"is_recalled":false},{"id":206,"seeds":702,"ledger":[{"year":2022,"event":{"stored":[752,"collection"]}},{"year":2038,"event":{"tested":{"seeds":50,"sprouted":41}}}],"orders":[],"is_recalled":false},{"id":207,"seeds":1022,"ledger":[{"year":2013,"event":{"stored":[1222,"collection"]}},{"year":2033,"event":{"tested":{"seeds":50,"sprouted":38}}},{"year":2039,"event":{"shipped":[150,"farmers"]}}],"orders":[{"purpose":"testing","seeds":50,"author":"console"}],"is_recalled":false},{"id":208,"seeds":1022,"ledger":[{"year":2003,"event":{"stored":[1072,"collection"]}},{"year":2030,"event":{"tested":{"seeds":50,"sprouted":44}}}],"orders":[],"is_recalled":false},{"id":209,"seeds":369,"ledger":[{"year":2019,"event":{"stored":[419,"collection"]}},{"year":2036,"event":{"tested":{"seeds":50,"sprouted":45}}}],"orders":[],"is_recalled":false},{"id":210,"seeds":783,"ledger":[{"year":2011,"event":{"stored":[1049,"collection"]}},{"year":2024,"event":{"tested":{"seeds":50,"sprouted":32}}},{"year":2030,"event":{"tested":{"seeds":50,"sprouted":27}}},{"year":2036,"event":{"sown":{"seeds":320,"sprouted":104}}},{"year":2036,"event":{"retired":629}},{"year":2036,"event":{"stored":[783,"harvest"]}}],"orders":[],"is_recalled":false},{"id":211,"seeds":636,"ledger":[{"year":2029,"event":{"stored":[1056,"collection"]}},{"year":2029,"event":{"tested":{"seeds":50,"sprouted":49}}},{"year":2038,"event":{"deposited":320}},{"year":2040,"event":{"tested":{"seeds":50,"sprouted":50}}}],"orders":[{"purpose":{"shipping":"breeder"},"seeds":200,"author":"console"}],"is_recalled":false},{"id":212,"seeds":561,"ledger":[{"year":2028,"event":{"stored":[931,"collection"]}},{"year":2037,"event":{"deposited":320}},{"year":2040,"event":{"tested":{"seeds":50,"sprouted":22}}}],"orders":[],"is_recalled":false},{"id":213,"seeds":530,"ledger":[{"year":2024,"event":{"stored":[950,"collection"]}},{"year":2026,"event":{"tested":{"seeds":50,"sprouted":49}}},{"year":2037,"event":{"deposited":320}},{"year":2039,"event":{"tested":{"seeds":50,"sprouted":46}}}],"orders":[],"is_recalled":false},{"id":214,"seeds":759,"ledger":[{"year":2026,"event":{"stored":[809,"collection"]}},{"year":2039,"event":{"tested":{"seeds":50,"sprouted":43}}}],"orders":[],"is_recalled":false},{"id":215,"seeds":788,"ledger":[{"year":2019,"event":{"stored":[1158,"collection"]}},{"year":2033,"event":{"deposited":320}},{"year":2036,"event":{"tested":{"seeds":50,"sprouted":39}}}],"orders":[],"is_recalled":false},{"id":216,"seeds":702,"ledger":[{"year":1997,"event":{"stored":[636,"collection"]}},{"year":2030,"event":{"sown":{"seeds":320,"sprouted":181}}},{"year":2030,"event":{"retired":316}},{"year":2030,"event":{"stored":[1022,"harvest"]}},{"year":2038,"event":{"deposited":320}}],"orders":[{"purpose":"testing","seeds":50,"author":"console"}],"is_recalled":false},{"id":217,"seeds":548,"ledger":[{"year":2019,"event":{"stored":[918,"collection"]}},{"year":2033,"event":{"deposited":320}},{"year":2036,"event":{"tested":{"seeds":50,"sprouted":40}}}],"orders":[],"is_recalled":false},{"id":218,"seeds":348,"ledger":[{"year":2012,"event":{"stored":[368,"collection"]}},{"year":2032,"event":{"tested":{"seeds":20,"sprouted":16}}}],"orders":[{"purpose":"testing","seeds":20,"author":"console"}],"is_recalled":false},{"id":219,"seeds":620,"ledger":[{"year":2006,"event":{"stored":[720,"collection"]}},{"year":2027,"event":{"tested":{"seeds":50,"sprouted":38}}},{"year":2038,"event":{"tested":{"seeds":50,"sprouted":29}}}],"orders":[],"is_recalled":false},{"id":220,"seeds":920,"ledger":[{"year":2008,"event":{"stored":[899,"collection"]}},{"year":2031,"event":{"tested":{"seeds":50,"sprouted":27}}},{"year":2040,"event":{"sown":{"seeds":320,"sprouted":78}}},{"year":2040,"event":{"retired":529}},{"year":2040,"event":{"stored":[920,"harvest"]}}],"orders":[{"purpose":"depositing","seeds":320,"author":"console"}],"is_recalled":false},{"id":221,"seeds":328,"ledger":[{"year":2024,"event":{"stored":[348,"collection"]}},{"year":2038,"event":{"tested":{"seeds":20,"sprouted":10}}}],"orders":[],"is_recalled":false},{"id":222,"seeds":596,"ledger":[{"year":2016,"event":{"stored":[646,"collection"]}},{"year":2023,"event":{"tested":{"seeds":50,"sprouted":48}}}],"orders":[{"purpose":"testing","seeds":50,"author":"console"}],"is_recalled":false},{"id":223,"seeds":498,"ledger":[{"year":2029,"event":{"stored":[598,"collection"]}},{"year":2029,"event":{"tested":{"seeds":50,"sprouted":46}}},{"year":2040,"event":{"tested":{"seeds":50,"sprouted":48}}}],"orders":[],"is_recalled":false},{"id":224,"seeds":1073,"ledger":[{"year":2004,"event":{"stored":[1123,"collection"]}},{"year":2030,"event":{"tested":{"seeds":50,"sprouted":30}}}],"orders":[],"is_recalled":false},{"id":225,"seeds":739,"ledger":[{"year":2023,"event":{"stored":[899,"collection"]}},{"year":2027,"event":{"tested":{"seeds":50,"sprouted":48}}},{"year":2033,"event":{"shipped":[60,"savers"]}},{"year":2037,"event":{"tested":{"seeds":50,"sprouted":40}}}],"orders":[],"is_recalled":false},{"id":226,"seeds":334,"ledger":[{"year":2009,"event":{"stored":[384,"collection"]}},{"year":2023,"event":{"tested":{"seeds":50,"sprouted":45}}}],"orders":[],"is_recalled":false},{"id":227,"seeds":1176,"ledger":[{"year":2019,"event":{"stored":[1200,"collection"]}},{"year":2030,"event":{"deposited":320}},{"year":2032,"event":{"tested":{"seeds":50,"sprouted":36}}},{"year":2037,"event":{"tested":{"seeds":50,"sprouted":17}}},{"year":2038,"event":{"sown":{"seeds":286,"sprouted":106}}},{"year":2038,"event":{"retired":494}},{"year":2038,"event":{"stored":[1176,"harvest"]}}],"orders":[],"is_recalled":false},{"id":228,"seeds":680,"ledger":[{"year":2008,"event":{"stored":[780,"collection"]}},{"year":2025,"event":{"tested":{"seeds":50,"sprouted":31}}},{"year":2034,"event":{"sown":{"seeds":320,"sprouted":134}}},{"year":2034,"event":{"retired":410}},{"year":2034,"event":{"stored":[680,"harvest"]}}],"orders":[],"is_recalled":false},{"id":229,"seeds":1244,"ledger":[{"year":2021,"event":{"stored":[1046,"collection"]}},{"year":2026,"event":{"tested":{"seeds":50,"sprouted":46}}},{"year":2032,"event":{"deposited":320}},{"year":2034,"event":{"tested":{"seeds":50,"sprouted":21}}},{"year":2036,"event":{"sown":{"seeds":320,"sprouted":136}}},{"year":2036,"event":{"retired":306}},{"year":2036,"event":{"stored":[1244,"harvest"]}}],"orders":[],"is_recalled":false},{"id":230,"seeds":437,"ledger":[{"year":2019,"event":{"stored":[537,"collection"]}},{"year":2032,"event":{"tested":{"seeds":50,"sprouted":37}}},{"year":2037,"event":{"tested":{"seeds":50,"sprouted":26}}}],"orders":[],"is_recalled":false},{"id":231,"seeds":812,"ledger":[{"year":2023,"event":{"stored":[1232,"collection"]}},{"year":2031,"event":{"deposited":320}},{"year":2033,"event":{"tested":{"seeds":50,"sprouted":36}}},{"year":2037,"event":{"tested":{"seeds":50,"sprouted":29}}}],"orders":[],"is_recalled":false},{"id":232,"seeds":835,"ledger":[{"year":2018,"event":{"stored":[422,"collection"]}},{"year":2031,"event":{"tested":{"seeds":50,"sprouted":32}}},{"year":2036,"event":{"tested":{"seeds":50,"sprouted":18}}},{"year":2037,"event":{"sown":{"seeds":308,"sprouted":106}}},{"year":2037,"event":{"retired":14}},{"year":2037,"event":{"stored":[835,"harvest"]}}],"orders":[],"is_recalled":false},{"id":233,"seeds":951,"ledger":[{"year":2024,"event":{"stored":[505,"collection"]}},{"year":2025,"event":{"tested":{"seeds":50,"sprouted":47}}},{"year":2033,"event":{"tested":{"seeds":50,"sprouted":26}}},{"year":2034,"event":{"sown":{"seeds":223,"sprouted":96}}},{"year":2034,"event":{"retired":182}},{"year":2034,"event":{"stored":[1271,"harvest"]}},{"year":2037,"event":{"deposited":320}}],"orders":[],"is_recalled":false},{"id":234,"seeds":516,"ledger":[{"year":2026,"event":{"stored":[566,"collection"]}},{"year":2034,"event":{"tested":{"seeds":50,"sprouted":47}}}],"orders":[],"is_recalled":false},{"id":235,"seeds":857,"ledger":[{"year":2019,"event":{"stored":[940,"collection"]}},{"year":2024,"event":{"tested":{"seeds":50,"sprouted":43}}},{"year":2031,"event":{"tested":{"seeds":50,"sprouted":16}}},{"year":2032,"event":{"sown":{"seeds":320,"sprouted":98}}},{"year":2032,"event":{"retired":520}},{"year":2032,"event":{"stored":[1227,"harvest"]}},{"year":2036,"event":{"deposited":320}},{"year":2040,"event":{"tested":{"seeds":50,"sprouted":44}}}],"orders":[],"is_recalled":false},{"id":236,"seeds":622,"ledger":[{"year":2029,"event":{"stored":[1052,"collection"]}},{"year":2034,"event":{"deposited":320}},{"year":2035,"event":{"shipped":[60,"savers"]}},{"year":2037,"event":{"tested":{"seeds":50,"sprouted":46}}}],"orders":[],"is_recalled":false},{"id":237,"seeds":681,"ledger":[{"year":2006,"event":{"stored":[467,"collection"]}},{"year":2030,"event":{"sown":{"seeds":320,"sprouted":118}}},{"year":2030,"event":{"retired":147}},{"year":2030,"event":{"stored":[731,"harvest"]}},{"year":2038,"event":{"tested":{"seeds":50,"sprouted":45}}}],"orders":[],"is_recalled":false},{"id":238,"seeds":652,"ledger":[{"year":2020,"event":{"stored":[1072,"collection"]}},{"year":2023,"event":{"tested":{"seeds":50,"sprouted":48}}},{"year":2032,"event":{"deposited":320}},{"year":2033,"event":{"tested":{"seeds":50,"sprouted":45}}}],"orders":[],"is_recalled":false},{"id":239,"seeds":793,"ledger":[{"year":2021,"event":{"stored":[467,"collection"]}},{"year":2027,"event":{"tested":{"seeds":50,"sprouted":39}}},{"year":2031,"event":{"tested":{"seeds":50,"sprouted":36}}},{"year":2036,"event":{"tested":{"seeds":20,"sprouted":7}}},{"year":2037,"event":{"sown":{"seeds":320,"sprouted":116}}},{"year":2037,"event":{"retired":27}},{"year":2037,"event":{"stored":[1113,"harvest"]}},{"year":2038,"event":{"deposited":320}}],"orders":[],"is_recalled":false}],"field":{"plots":[{"lot":85,"seeds":320},{"lot":151,"seeds":320},{"lot":212,"seeds":259},{"lot":108,"seeds":160},{"lot":99,"seeds":320},{"lot":231,"seeds":286},{"lot":221,"seeds":320},null,null,null]},"goodwill":50,"requests":[{"lot":123,"from":"farmers"},{"lot":211,"from":"breeder"},{"lot":18,"from":"chef"}],"outage":{"freezer":1,"years":9,"rescued":[100,102,77,94,78,79,82,95,80,101]}},"censuses":[{"secure":190,"fading":47,"critical":3,"lost":[]},{"secure":196,"fading":43,"critical":1,"lost":[]},{"secure":197,"fading":39,"critical":3,"lost":[178]},{"secure":205,"fading":32,"critical":2,"lost":[178]},{"secure":204,"fading":34,"critical":1,"lost":[178]},{"secure":200,"fading":36,"critical":2,"lost":[178,186]},{"secure":199,"fading":33,"critical":3,"lost":[90,104,110,178,186]},{"secure":194,"fading":33,"critical":5,"lost":[30,60,90,104,110,178,186,205]},{"secure":195,"fading":29,"critical":7,"lost":[30,60,76,90,104,110,178,186,205]},{"secure":186,"fading":35,"critical":10,"lost":[30,60,76,90,104,110,178,186,205]},{"secure":188,"fading":35,"critical":7,"lost":[30,60,76,90,104,110,150,178,186,205]},{"secure":191,"fading":34,"critical":5,"lost":[30,60,76,90,104,110,150,178,186,205]}]}