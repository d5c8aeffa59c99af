{"luck":{"number":1},"vault":{"year":2055,"lots":[{"id":0,"seeds":309,"ledger":[{"year":1996,"event":{"stored":[409,"collection"]}},{"year":2031,"event":{"tested":{"seeds":50,"sprouted":40}}},{"year":2037,"event":{"thawed":5}},{"year":2048,"event":{"thawed":5}},{"year":2052,"event":{"tested":{"seeds":50,"sprouted":18}}}],"orders":[]},{"id":1,"seeds":164,"ledger":[{"year":2021,"event":{"stored":[553,"collection"]}},{"year":2037,"event":{"thawed":5}},{"year":2042,"event":{"tested":{"seeds":50,"sprouted":19}}},{"year":2047,"event":{"sown":{"seeds":160,"sprouted":36}}},{"year":2047,"event":{"retired":343}},{"year":2047,"event":{"stored":[364,"harvest"]}},{"year":2048,"event":{"thawed":5}},{"year":2051,"event":{"shipped":[200,"breeder"]}}],"orders":[]},{"id":2,"seeds":277,"ledger":[{"year":2010,"event":{"stored":[377,"collection"]}},{"year":2036,"event":{"tested":{"seeds":50,"sprouted":38}}},{"year":2037,"event":{"thawed":5}},{"year":2048,"event":{"tested":{"seeds":50,"sprouted":20}}},{"year":2048,"event":{"thawed":5}}],"orders":[]},{"id":3,"seeds":113,"ledger":[{"year":2024,"event":{"stored":[323,"collection"]}},{"year":2037,"event":{"thawed":5}},{"year":2043,"event":{"tested":{"seeds":50,"sprouted":6}}},{"year":2044,"event":{"sown":{"seeds":160,"sprouted":18}}},{"year":2048,"event":{"thawed":5}}],"orders":[]},{"id":4,"seeds":202,"ledger":[{"year":2010,"event":{"stored":[352,"collection"]}},{"year":2036,"event":{"tested":{"seeds":50,"sprouted":40}}},{"year":2037,"event":{"thawed":5}},{"year":2048,"event":{"thawed":5}},{"year":2049,"event":{"tested":{"seeds":50,"sprouted":15}}},{"year":2050,"event":{"shipped":[50,"chef"]}}],"orders":[]},{"id":5,"seeds":349,"ledger":[{"year":1984,"event":{"stored":[297,"collection"]}},{"year":2025,"event":{"tested":{"seeds":50,"sprouted":17}}},{"year":2031,"event":{"shipped":[60,"savers"]}},{"year":2032,"event":{"sown":{"seeds":160,"sprouted":28}}},{"year":2032,"event":{"retired":27}},{"year":2032,"event":{"stored":[343,"harvest"]}},{"year":2037,"event":{"thawed":5}},{"year":2048,"event":{"thawed":5}},{"year":2049,"event":{"tested":{"seeds":50,"sprouted":11}}},{"year":2050,"event":{"sown":{"seeds":160,"sprouted":34}}},{"year":2050,"event":{"retired":133}},{"year":2050,"event":{"stored":[349,"harvest"]}}],"orders":[]},{"id":6,"seeds":393,"ledger":[{"year":1988,"event":{"stored":[494,"collection"]}},{"year":2030,"event":{"tested":{"seeds":50,"sprouted":16}}},{"year":2035,"event":{"sown":{"seeds":160,"sprouted":32}}},{"year":2035,"event":{"retired":284}},{"year":2035,"event":{"stored":[493,"harvest"]}},{"year":2037,"event":{"thawed":5}},{"year":2039,"event":{"shipped":[50,"chef"]}},{"year":2048,"event":{"thawed":5}},{"year":2050,"event":{"tested":{"seeds":50,"sprouted":35}}}],"orders":[]},{"id":7,"seeds":519,"ledger":[{"year":2029,"event":{"stored":[569,"collection"]}},{"year":2037,"event":{"thawed":5}},{"year":2048,"event":{"thawed":5}},{"year":2049,"event":{"tested":{"seeds":50,"sprouted":40}}}],"orders":[]},{"id":8,"seeds":390,"ledger":[{"year":2010,"event":{"stored":[582,"collection"]}},{"year":2036,"event":{"tested":{"seeds":50,"sprouted":23}}},{"year":2043,"event":{"sown":{"seeds":160,"sprouted":55}}},{"year":2043,"event":{"retired":372}},{"year":2043,"event":{"stored":[390,"harvest"]}},{"year":2048,"event":{"thawed":5}}],"orders":[{"purpose":"testing","seeds":50,"author":"console"}]},{"id":9,"seeds":394,"ledger":[{"year":2002,"event":{"stored":[238,"collection"]}},{"year":2033,"event":{"tested":{"seeds":50,"sprouted":14}}},{"year":2034,"event":{"sown":{"seeds":160,"sprouted":40}}},{"year":2034,"event":{"retired":28}},{"year":2034,"event":{"stored":[444,"harvest"]}},{"year":2037,"event":{"thawed":5}},{"year":2048,"event":{"thawed":5}},{"year":2050,"event":{"tested":{"seeds":50,"sprouted":22}}}],"orders":[]},{"id":10,"seeds":397,"ledger":[{"year":2025,"event":{"stored":[547,"collection"]}},{"year":2025,"event":{"tested":{"seeds":50,"sprouted":48}}},{"year":2037,"event":{"thawed":5}},{"year":2044,"event":{"tested":{"seeds":50,"sprouted":40}}},{"year":2048,"event":{"thawed":5}},{"year":2054,"event":{"tested":{"seeds":50,"sprouted":36}}}],"orders":[]},{"id":11,"seeds":516,"ledger":[{"year":2005,"event":{"stored":[460,"collection"]}},{"year":2034,"event":{"tested":{"seeds":50,"sprouted":24}}},{"year":2040,"event":{"shipped":[60,"savers"]}},{"year":2044,"event":{"sown":{"seeds":160,"sprouted":56}}},{"year":2044,"event":{"retired":190}},{"year":2044,"event":{"stored":[516,"harvest"]}},{"year":2048,"event":{"thawed":5}}],"orders":[{"purpose":"testing","seeds":50,"author":"console"}]},{"id":12,"seeds":177,"ledger":[{"year":2027,"event":{"stored":[177,"collection"]}},{"year":2037,"event":{"thawed":5}},{"year":2048,"event":{"thawed":5}}],"orders":[]},{"id":13,"seeds":297,"ledger":[{"year":2021,"event":{"stored":[265,"collection"]}},{"year":2024,"event":{"tested":{"seeds":50,"sprouted":43}}},{"year":2035,"event":{"tested":{"seeds":50,"sprouted":26}}},{"year":2038,"event":{"sown":{"seeds":143,"sprouted":71}}},{"year":2038,"event":{"retired":22}},{"year":2038,"event":{"stored":[347,"harvest"]}},{"year":2048,"event":{"thawed":5}},{"year":2054,"event":{"tested":{"seeds":50,"sprouted":39}}}],"orders":[]},{"id":14,"seeds":520,"ledger":[{"year":2003,"event":{"stored":[620,"collection"]}},{"year":2019,"event":{"tested":{"seeds":50,"sprouted":45}}},{"year":2037,"event":{"thawed":5}},{"year":2043,"event":{"tested":{"seeds":50,"sprouted":29}}},{"year":2048,"event":{"thawed":5}}],"orders":[]},{"id":15,"seeds":177,"ledger":[{"year":1986,"event":{"stored":[227,"collection"]}},{"year":2030,"event":{"tested":{"seeds":50,"sprouted":44}}},{"year":2037,"event":{"thawed":5}},{"year":2048,"event":{"thawed":5}}],"orders":[]},{"id":16,"seeds":174,"ledger":[{"year":2012,"event":{"stored":[174,"collection"]}},{"year":2037,"event":{"thawed":5}},{"year":2048,"event":{"thawed":5}}],"orders":[]},{"id":17,"seeds":463,"ledger":[{"year":2014,"event":{"stored":[563,"collection"]}},{"year":2023,"event":{"tested":{"seeds":50,"sprouted":46}}},{"year":2037,"event":{"thawed":5}},{"year":2043,"event":{"tested":{"seeds":50,"sprouted":44}}},{"year":2048,"event":{"thawed":5}}],"orders":[]},{"id":18,"seeds":298,"ledger":[{"year":1998,"event":{"stored":[548,"collection"]}},{"year":2033,"event":{"tested":{"seeds":50,"sprouted":17}}},{"year":2036,"event":{"sown":{"seeds":160,"sprouted":63}}},{"year":2036,"event":{"retired":338}},{"year":2036,"event":{"stored":[348,"harvest"]}},{"year":2037,"event":{"thawed":5}},{"year":2048,"event":{"thawed":5}},{"year":2052,"event":{"tested":{"seeds":50,"sprouted":44}}}],"orders":[]},{"id":19,"seeds":178,"ledger":[{"year":2003,"event":{"stored":[328,"collection"]}},{"year":2027,"event":{"tested":{"seeds":50,"sprouted":41}}},{"year":2037,"event":{"thawed":5}},{"year":2045,"event":{"tested":{"seeds":50,"sprouted":35}}},{"year":2048,"event":{"thawed":5}},{"year":2054,"event":{"shipped":[50,"chef"]}}],"orders":[]},{"id":20,"seeds":567,"ledger":[{"year":2011,"event":{"stored":[542,"collection"]}},{"year":2025,"event":{"tested":{"seeds":50,"sprouted":33}}},{"year":2031,"event":{"tested":{"seeds":50,"sprouted":23}}},{"year":2036,"event":{"sown":{"seeds":160,"sprouted":56}}},{"year":2036,"event":{"retired":282}},{"year":2036,"event":{"stored":[617,"harvest"]}},{"year":2037,"event":{"thawed":5}},{"year":2048,"event":{"thawed":5}},{"year":2052,"event":{"tested":{"seeds":50,"sprouted":23}}}],"orders":[]},{"id":21,"seeds":200,"ledger":[{"year":2023,"event":{"stored":[392,"collection"]}},{"year":2037,"event":{"thawed":5}},{"year":2048,"event":{"tested":{"seeds":50,"sprouted":14}}},{"year":2048,"event":{"thawed":5}},{"year":2049,"event":{"sown":{"seeds":160,"sprouted":25}}},{"year":2049,"event":{"retired":182}},{"year":2049,"event":{"stored":[200,"harvest"]}}],"orders":[]},{"id":22,"seeds":363,"ledger":[{"year":2009,"event":{"stored":[417,"collection"]}},{"year":2028,"event":{"tested":{"seeds":50,"sprouted":39}}},{"year":2037,"event":{"thawed":5}},{"year":2039,"event":{"tested":{"seeds":50,"sprouted":27}}},{"year":2048,"event":{"thawed":5}},{"year":2053,"event":{"sown":{"seeds":160,"sprouted":35}}},{"year":2053,"event":{"retired":157}},{"year":2053,"event":{"stored":[363,"harvest"]}}],"orders":[]},{"id":23,"seeds":287,"ledger":[{"year":2009,"event":{"stored":[601,"collection"]}},{"year":2034,"event":{"shipped":[150,"farmers"]}},{"year":2037,"event":{"thawed":5}},{"year":2039,"event":{"tested":{"seeds":50,"sprouted":4}}},{"year":2040,"event":{"sown":{"seeds":160,"sprouted":23}}},{"year":2040,"event":{"retired":241}},{"year":2040,"event":{"stored":[287,"harvest"]}},{"year":2048,"event":{"thawed":5}}],"orders":[{"purpose":"testing","seeds":50,"author":"console"}]},{"id":24,"seeds":232,"ledger":[{"year":2013,"event":{"stored":[512,"collection"]}},{"year":2032,"event":{"shipped":[30,"school"]}},{"year":2033,"event":{"shipped":[200,"breeder"]}},{"year":2037,"event":{"thawed":5}},{"year":2040,"event":{"tested":{"seeds":50,"sprouted":41}}},{"year":2048,"event":{"thawed":5}}],"orders":[{"purpose":{"shipping":"savers"},"seeds":60,"author":"console"}]},{"id":25,"seeds":226,"ledger":[{"year":1985,"event":{"stored":[276,"collection"]}},{"year":2028,"event":{"tested":{"seeds":50,"sprouted":30}}},{"year":2037,"event":{"thawed":5}}],"orders":[]},{"id":26,"seeds":501,"ledger":[{"year":2024,"event":{"stored":[601,"collection"]}},{"year":2024,"event":{"tested":{"seeds":50,"sprouted":48}}},{"year":2037,"event":{"thawed":5}},{"year":2048,"event":{"thawed":5}},{"year":2049,"event":{"tested":{"seeds":50,"sprouted":16}}}],"orders":[]},{"id":27,"seeds":178,"ledger":[{"year":2019,"event":{"stored":[228,"collection"]}},{"year":2025,"event":{"tested":{"seeds":50,"sprouted":45}}},{"year":2037,"event":{"thawed":5}}],"orders":[]},{"id":28,"seeds":95,"ledger":[{"year":2017,"event":{"stored":[355,"collection"]}},{"year":2018,"event":{"tested":{"seeds":50,"sprouted":46}}},{"year":2037,"event":{"thawed":5}},{"year":2042,"event":{"tested":{"seeds":50,"sprouted":19}}},{"year":2050,"event":{"sown":{"seeds":160,"sprouted":33}}},{"year":2050,"event":{"ruined":"drought"}}],"orders":[]},{"id":29,"seeds":460,"ledger":[{"year":2022,"event":{"stored":[510,"collection"]}},{"year":2037,"event":{"thawed":5}},{"year":2048,"event":{"tested":{"seeds":50,"sprouted":3}}},{"year":2048,"event":{"thawed":5}}],"orders":[]},{"id":30,"seeds":518,"ledger":[{"year":2009,"event":{"stored":[1088,"collection"]}},{"year":2025,"event":{"tested":{"seeds":50,"sprouted":40}}},{"year":2035,"event":{"tested":{"seeds":50,"sprouted":35}}},{"year":2036,"event":{"shipped":[150,"farmers"]}},{"year":2037,"event":{"thawed":5}},{"year":2054,"event":{"sown":{"seeds":320,"sprouted":87}}},{"year":2054,"event":{"ruined":"hail"}}],"orders":[]},{"id":31,"seeds":643,"ledger":[{"year":1999,"event":{"stored":[803,"collection"]}},{"year":2019,"event":{"tested":{"seeds":50,"sprouted":40}}},{"year":2035,"event":{"tested":{"seeds":50,"sprouted":18}}},{"year":2041,"event":{"sown":{"seeds":320,"sprouted":97}}},{"year":2041,"event":{"retired":383}},{"year":2041,"event":{"stored":[693,"harvest"]}},{"year":2048,"event":{"thawed":5}},{"year":2051,"event":{"tested":{"seeds":50,"sprouted":44}}}],"orders":[]},{"id":32,"seeds":882,"ledger":[{"year":2018,"event":{"stored":[579,"collection"]}},{"year":2024,"event":{"tested":{"seeds":50,"sprouted":41}}},{"year":2031,"event":{"tested":{"seeds":50,"sprouted":26}}},{"year":2034,"event":{"sown":{"seeds":297,"sprouted":105}}},{"year":2034,"event":{"retired":182}},{"year":2034,"event":{"stored":[1042,"harvest"]}},{"year":2037,"event":{"thawed":5}},{"year":2038,"event":{"shipped":[60,"savers"]}},{"year":2043,"event":{"tested":{"seeds":50,"sprouted":44}}},{"year":2048,"event":{"thawed":5}},{"year":2052,"event":{"tested":{"seeds":50,"sprouted":32}}}],"orders":[]},{"id":33,"seeds":797,"ledger":[{"year":2023,"event":{"stored":[1017,"collection"]}},{"year":2030,"event":{"shipped":[120,"university"]}},{"year":2037,"event":{"thawed":5}},{"year":2038,"event":{"tested":{"seeds":50,"sprouted":36}}},{"year":2044,"event":{"tested":{"seeds":50,"sprouted":21}}}],"orders":[]},{"id":34,"seeds":538,"ledger":[{"year":2018,"event":{"stored":[838,"collection"]}},{"year":2029,"event":{"tested":{"seeds":50,"sprouted":43}}},{"year":2037,"event":{"thawed":5}},{"year":2038,"event":{"tested":{"seeds":50,"sprouted":37}}},{"year":2048,"event":{"tested":{"seeds":50,"sprouted":35}}},{"year":2048,"event":{"thawed":5}},{"year":2054,"event":{"shipped":[150,"farmers"]}}],"orders":[]},{"id":35,"seeds":400,"ledger":[{"year":2024,"event":{"stored":[870,"collection"]}},{"year":2025,"event":{"tested":{"seeds":50,"sprouted":45}}},{"year":2037,"event":{"tested":{"seeds":50,"sprouted":38}}},{"year":2037,"event":{"thawed":5}},{"year":2038,"event":{"tested":{"seeds":50,"sprouted":29}}},{"year":2048,"event":{"sown":{"seeds":320,"sprouted":63}}},{"year":2048,"event":{"thawed":5}},{"year":2048,"event":{"ruined":"blight"}}],"orders":[]},{"id":36,"seeds":582,"ledger":[{"year":2010,"event":{"stored":[752,"collection"]}},{"year":2032,"event":{"tested":{"seeds":50,"sprouted":13}}},{"year":2033,"event":{"sown":{"seeds":320,"sprouted":91}}},{"year":2033,"event":{"ruined":"voles"}},{"year":2034,"event":{"sown":{"seeds":320,"sprouted":77}}},{"year":2034,"event":{"retired":62}},{"year":2034,"event":{"stored":[682,"harvest"]}},{"year":2037,"event":{"thawed":5}},{"year":2043,"event":{"tested":{"seeds":50,"sprouted":41}}},{"year":2048,"event":{"thawed":5}},{"year":2049,"event":{"tested":{"seeds":50,"sprouted":16}}}],"orders":[]},{"id":37,"seeds":758,"ledger":[{"year":2010,"event":{"stored":[611,"collection"]}},{"year":2027,"event":{"tested":{"seeds":50,"sprouted":34}}},{"year":2033,"event":{"tested":{"seeds":50,"sprouted":29}}},{"year":2042,"event":{"sown":{"seeds":320,"sprouted":95}}},{"year":2042,"event":{"retired":191}},{"year":2042,"event":{"stored":[808,"harvest"]}},{"year":2048,"event":{"thawed":5}},{"year":2051,"event":{"tested":{"seeds":50,"sprouted":42}}}],"orders":[]},{"id":38,"seeds":544,"ledger":[{"year":1999,"event":{"stored":[857,"collection"]}},{"year":2030,"event":{"tested":{"seeds":50,"sprouted":13}}},{"year":2031,"event":{"sown":{"seeds":320,"sprouted":118}}},{"year":2031,"event":{"retired":487}},{"year":2031,"event":{"stored":[644,"harvest"]}},{"year":2037,"event":{"thawed":5}},{"year":2042,"event":{"tested":{"seeds":50,"sprouted":42}}},{"year":2048,"event":{"thawed":5}},{"year":2051,"event":{"tested":{"seeds":50,"sprouted":20}}}],"orders":[]},{"id":39,"seeds":970,"ledger":[{"year":2011,"event":{"stored":[1264,"collection"]}},{"year":2028,"event":{"tested":{"seeds":50,"sprouted":40}}},{"year":2037,"event":{"thawed":5}},{"year":2038,"event":{"tested":{"seeds":50,"sprouted":18}}},{"year":2043,"event":{"sown":{"seeds":320,"sprouted":92}}},{"year":2043,"event":{"ruined":"voles"}},{"year":2047,"event":{"sown":{"seeds":320,"sprouted":75}}},{"year":2047,"event":{"retired":524}},{"year":2047,"event":{"stored":[1020,"harvest"]}},{"year":2048,"event":{"thawed":5}},{"year":2054,"event":{"tested":{"seeds":50,"sprouted":25}}}],"orders":[]},{"id":40,"seeds":705,"ledger":[{"year":2003,"event":{"stored":[841,"collection"]}},{"year":2020,"event":{"tested":{"seeds":50,"sprouted":48}}},{"year":2037,"event":{"thawed":5}},{"year":2038,"event":{"shipped":[120,"university"]}},{"year":2048,"event":{"thawed":5}},{"year":2050,"event":{"tested":{"seeds":50,"sprouted":9}}},{"year":2053,"event":{"sown":{"seeds":320,"sprouted":50}}},{"year":2053,"event":{"retired":301}},{"year":2053,"event":{"stored":[705,"harvest"]}}],"orders":[]},{"id":41,"seeds":1071,"ledger":[{"year":2028,"event":{"stored":[1113,"collection"]}},{"year":2028,"event":{"tested":{"seeds":50,"sprouted":48}}},{"year":2037,"event":{"thawed":5}},{"year":2040,"event":{"tested":{"seeds":50,"sprouted":10}}},{"year":2041,"event":{"sown":{"seeds":320,"sprouted":76}}},{"year":2041,"event":{"retired":693}},{"year":2041,"event":{"stored":[1121,"harvest"]}},{"year":2048,"event":{"thawed":5}},{"year":2051,"event":{"tested":{"seeds":50,"sprouted":39}}}],"orders":[]},{"id":42,"seeds":842,"ledger":[{"year":2029,"event":{"stored":[992,"collection"]}},{"year":2029,"event":{"tested":{"seeds":50,"sprouted":50}}},{"year":2037,"event":{"thawed":5}},{"year":2040,"event":{"tested":{"seeds":50,"sprouted":41}}},{"year":2048,"event":{"thawed":5}},{"year":2049,"event":{"tested":{"seeds":50,"sprouted":18}}}],"orders":[]},{"id":43,"seeds":861,"ledger":[{"year":2019,"event":{"stored":[723,"collection"]}},{"year":2034,"event":{"shipped":[50,"chef"]}},{"year":2035,"event":{"tested":{"seeds":50,"sprouted":35}}},{"year":2037,"event":{"shipped":[200,"breeder"]}},{"year":2037,"event":{"thawed":5}},{"year":2038,"event":{"tested":{"seeds":50,"sprouted":11}}},{"year":2039,"event":{"sown":{"seeds":320,"sprouted":61}}},{"year":2039,"event":{"retired":53}},{"year":2039,"event":{"stored":[911,"harvest"]}},{"year":2048,"event":{"thawed":5}},{"year":2050,"event":{"tested":{"seeds":50,"sprouted":33}}}],"orders":[{"purpose":"testing","seeds":50,"author":"console"}]},{"id":44,"seeds":988,"ledger":[{"year":2014,"event":{"stored":[1139,"collection"]}},{"year":2022,"event":{"tested":{"seeds":50,"sprouted":35}}},{"year":2030,"event":{"sown":{"seeds":320,"sprouted":113}}},{"year":2030,"event":{"retired":769}},{"year":2030,"event":{"stored":[656,"harvest"]}},{"year":2037,"event":{"thawed":5}},{"year":2041,"event":{"tested":{"seeds":50,"sprouted":32}}},{"year":2047,"event":{"tested":{"seeds":50,"sprouted":27}}},{"year":2048,"event":{"thawed":5}},{"year":2052,"event":{"sown":{"seeds":320,"sprouted":67}}},{"year":2052,"event":{"retired":236}},{"year":2052,"event":{"stored":[988,"harvest"]}}],"orders":[]},{"id":45,"seeds":427,"ledger":[{"year":2025,"event":{"stored":[627,"collection"]}},{"year":2026,"event":{"tested":{"seeds":50,"sprouted":49}}},{"year":2033,"event":{"tested":{"seeds":50,"sprouted":49}}},{"year":2037,"event":{"thawed":5}},{"year":2043,"event":{"tested":{"seeds":50,"sprouted":38}}},{"year":2048,"event":{"thawed":5}},{"year":2050,"event":{"tested":{"seeds":50,"sprouted":23}}}],"orders":[]},{"id":46,"seeds":436,"ledger":[{"year":2024,"event":{"stored":[556,"collection"]}},{"year":2031,"event":{"tested":{"seeds":50,"sprouted":37}}},{"year":2034,"event":{"tested":{"seeds":50,"sprouted":32}}},{"year":2036,"event":{"sown":{"seeds":103,"sprouted":62}}},{"year":2036,"event":{"retired":353}},{"year":2036,"event":{"stored":[488,"harvest"]}},{"year":2037,"event":{"thawed":5}},{"year":2038,"event":{"tested":{"seeds":50,"sprouted":21}}},{"year":2039,"event":{"sown":{"seeds":160,"sprouted":67}}},{"year":2039,"event":{"retired":278}},{"year":2039,"event":{"stored":[536,"harvest"]}},{"year":2046,"event":{"tested":{"seeds":50,"sprouted":43}}},{"year":2048,"event":{"thawed":5}},{"year":2049,"event":{"tested":{"seeds":50,"sprouted":38}}}],"orders":[{"purpose":"testing","seeds":50,"author":"console"}]},{"id":47,"seeds":402,"ledger":[{"year":2028,"event":{"stored":[580,"collection"]}},{"year":2035,"event":{"tested":{"seeds":50,"sprouted":35}}},{"year":2037,"event":{"sown":{"seeds":87,"sprouted":39}}},{"year":2037,"event":{"thawed":5}},{"year":2037,"event":{"retired":443}},{"year":2037,"event":{"stored":[466,"harvest"]}},{"year":2044,"event":{"tested":{"seeds":50,"sprouted":35}}},{"year":2047,"event":{"tested":{"seeds":50,"sprouted":27}}},{"year":2051,"event":{"sown":{"seeds":160,"sprouted":28}}},{"year":2051,"event":{"retired":206}},{"year":2051,"event":{"stored":[402,"harvest"]}}],"orders":[]},{"id":48,"seeds":251,"ledger":[{"year":2026,"event":{"stored":[561,"collection"]}},{"year":2033,"event":{"tested":{"seeds":50,"sprouted":31}}},{"year":2034,"event":{"sown":{"seeds":89,"sprouted":53}}},{"year":2034,"event":{"retired":422}},{"year":2034,"event":{"stored":[526,"harvest"]}},{"year":2037,"event":{"thawed":5}},{"year":2038,"event":{"tested":{"seeds":50,"sprouted":19}}},{"year":2039,"event":{"sown":{"seeds":160,"sprouted":38}}},{"year":2039,"event":{"ruined":"drought"}},{"year":2040,"event":{"shipped":[120,"university"]}},{"year":2040,"event":{"sown":{"seeds":160,"sprouted":28}}},{"year":2040,"event":{"retired":36}},{"year":2040,"event":{"stored":[351,"harvest"]}},{"year":2047,"event":{"tested":{"seeds":50,"sprouted":43}}},{"year":2048,"event":{"thawed":5}},{"year":2049,"event":{"tested":{"seeds":50,"sprouted":39}}}],"orders":[{"purpose":"testing","seeds":50,"author":"console"}]},{"id":49,"seeds":379,"ledger":[{"year":2018,"event":{"stored":[500,"collection"]}},{"year":2030,"event":{"tested":{"seeds":50,"sprouted":28}}},{"year":2033,"event":{"sown":{"seeds":138,"sprouted":41}}},{"year":2033,"event":{"retired":312}},{"year":2033,"event":{"stored":[479,"harvest"]}},{"year":2037,"event":{"thawed":5}},{"year":2038,"event":{"tested":{"seeds":50,"sprouted":42}}},{"year":2043,"event":{"tested":{"seeds":50,"sprouted":34}}}],"orders":[]},{"id":50,"seeds":496,"ledger":[{"year":2014,"event":{"stored":[536,"collection"]}},{"year":2029,"event":{"tested":{"seeds":50,"sprouted":17}}},{"year":2031,"event":{"sown":{"seeds":160,"sprouted":54}}},{"year":2031,"event":{"retired":326}},{"year":2031,"event":{"stored":[546,"harvest"]}},{"year":2038,"event":{"tested":{"seeds":50,"sprouted":35}}},{"year":2040,"event":{"sown":{"seeds":87,"sprouted":44}}},{"year":2040,"event":{"retired":409}},{"year":2040,"event":{"stored":[596,"harvest"]}},{"year":2047,"event":{"tested":{"seeds":50,"sprouted":43}}},{"year":2048,"event":{"thawed":5}},{"year":2049,"event":{"tested":{"seeds":50,"sprouted":27}}}],"orders":[]},{"id":51,"seeds":280,"ledger":[{"year":2020,"event":{"stored":[174,"collection"]}},{"year":2033,"event":{"sown":{"seeds":160,"sprouted":22}}},{"year":2033,"event":{"retired":14}},{"year":2033,"event":{"stored":[209,"harvest"]}},{"year":2037,"event":{"thawed":5}},{"year":2038,"event":{"tested":{"seeds":20,"sprouted":18}}},{"year":2042,"event":{"tested":{"seeds":20,"sprouted":13}}},{"year":2054,"event":{"sown":{"seeds":160,"sprouted":31}}},{"year":2054,"event":{"retired":9}},{"year":2054,"event":{"stored":[280,"harvest"]}}],"orders":[]},{"id":52,"seeds":402,"ledger":[{"year":2028,"event":{"stored":[364,"collection"]}},{"year":2035,"event":{"tested":{"seeds":50,"sprouted":41}}},{"year":2039,"event":{"tested":{"seeds":50,"sprouted":21}}},{"year":2040,"event":{"sown":{"seeds":125,"sprouted":40}}},{"year":2040,"event":{"retired":139}},{"year":2040,"event":{"stored":[366,"harvest"]}},{"year":2047,"event":{"tested":{"seeds":50,"sprouted":22}}},{"year":2048,"event":{"sown":{"seeds":154,"sprouted":49}}},{"year":2048,"event":{"thawed":5}},{"year":2048,"event":{"retired":162}},{"year":2048,"event":{"stored":[402,"harvest"]}}],"orders":[{"purpose":"testing","seeds":50,"author":"console"}]},{"id":53,"seeds":477,"ledger":[{"year":2029,"event":{"stored":[268,"collection"]}},{"year":2036,"event":{"tested":{"seeds":50,"sprouted":19}}},{"year":2037,"event":{"sown":{"seeds":160,"sprouted":22}}},{"year":2037,"event":{"thawed":5}},{"year":2037,"event":{"retired":58}},{"year":2037,"event":{"stored":[241,"harvest"]}},{"year":2044,"event":{"tested":{"seeds":50,"sprouted":29}}},{"year":2045,"event":{"sown":{"seeds":98,"sprouted":37}}},{"year":2045,"event":{"retired":93}},{"year":2045,"event":{"stored":[577,"harvest"]}},{"year":2048,"event":{"thawed":5}},{"year":2049,"event":{"tested":{"seeds":50,"sprouted":42}}},{"year":2054,"event":{"tested":{"seeds":50,"sprouted":36}}}],"orders":[]},{"id":54,"seeds":215,"ledger":[{"year":2018,"event":{"stored":[520,"collection"]}},{"year":2025,"event":{"tested":{"seeds":50,"sprouted":34}}},{"year":2030,"event":{"sown":{"seeds":160,"sprouted":71}}},{"year":2030,"event":{"retired":310}},{"year":2030,"event":{"stored":[539,"harvest"]}},{"year":2037,"event":{"tested":{"seeds":50,"sprouted":43}}},{"year":2041,"event":{"tested":{"seeds":50,"sprouted":36}}},{"year":2046,"event":{"tested":{"seeds":50,"sprouted":19}}},{"year":2049,"event":{"shipped":[60,"savers"]}},{"year":2051,"event":{"shipped":[60,"savers"]}},{"year":2051,"event":{"sown":{"seeds":160,"sprouted":24}}},{"year":2051,"event":{"retired":109}},{"year":2051,"event":{"stored":[215,"harvest"]}}],"orders":[]},{"id":55,"seeds":279,"ledger":[{"year":2017,"event":{"stored":[168,"collection"]}},{"year":2032,"event":{"sown":{"seeds":160,"sprouted":51}}},{"year":2032,"event":{"retired":8}},{"year":2032,"event":{"stored":[632,"harvest"]}},{"year":2037,"event":{"thawed":5}},{"year":2038,"event":{"sown":{"seeds":160,"sprouted":119}}},{"year":2038,"event":{"retired":472}},{"year":2038,"event":{"stored":[407,"harvest"]}},{"year":2045,"event":{"tested":{"seeds":50,"sprouted":44}}},{"year":2048,"event":{"thawed":5}},{"year":2049,"event":{"tested":{"seeds":50,"sprouted":12}}},{"year":2050,"event":{"sown":{"seeds":160,"sprouted":42}}},{"year":2050,"event":{"retired":147}},{"year":2050,"event":{"stored":[339,"harvest"]}},{"year":2053,"event":{"shipped":[60,"savers"]}}],"orders":[]},{"id":56,"seeds":385,"ledger":[{"year":2029,"event":{"stored":[412,"collection"]}},{"year":2029,"event":{"tested":{"seeds":50,"sprouted":48}}},{"year":2036,"event":{"tested":{"seeds":50,"sprouted":41}}},{"year":2037,"event":{"thawed":5}},{"year":2038,"event":{"sown":{"seeds":134,"sprouted":67}}},{"year":2038,"event":{"ruined":"blight"}},{"year":2040,"event":{"sown":{"seeds":122,"sprouted":52}}},{"year":2040,"event":{"retired":56}},{"year":2040,"event":{"stored":[329,"harvest"]}},{"year":2042,"event":{"shipped":[50,"chef"]}},{"year":2047,"event":{"tested":{"seeds":50,"sprouted":35}}},{"year":2050,"event":{"tested":{"seeds":50,"sprouted":24}}},{"year":2053,"event":{"sown":{"seeds":160,"sprouted":26}}},{"year":2053,"event":{"retired":19}},{"year":2053,"event":{"stored":[385,"harvest"]}}],"orders":[]},{"id":57,"seeds":373,"ledger":[{"year":2026,"event":{"stored":[478,"collection"]}},{"year":2029,"event":{"tested":{"seeds":50,"sprouted":47}}},{"year":2034,"event":{"tested":{"seeds":50,"sprouted":36}}},{"year":2037,"event":{"tested":{"seeds":50,"sprouted":32}}},{"year":2040,"event":{"sown":{"seeds":118,"sprouted":63}}},{"year":2040,"event":{"retired":210}},{"year":2040,"event":{"stored":[473,"harvest"]}},{"year":2047,"event":{"tested":{"seeds":50,"sprouted":43}}},{"year":2048,"event":{"thawed":5}},{"year":2049,"event":{"tested":{"seeds":50,"sprouted":29}}}],"orders":[]},{"id":58,"seeds":640,"ledger":[{"year":2018,"event":{"stored":[606,"collection"]}},{"year":2018,"event":{"tested":{"seeds":50,"sprouted":47}}},{"year":2030,"event":{"tested":{"seeds":50,"sprouted":17}}},{"year":2031,"event":{"sown":{"seeds":160,"sprouted":26}}},{"year":2031,"event":{"retired":346}},{"year":2031,"event":{"stored":[366,"harvest"]}},{"year":2034,"event":{"shipped":[30,"school"]}},{"year":2038,"event":{"tested":{"seeds":50,"sprouted":28}}},{"year":2039,"event":{"sown":{"seeds":103,"sprouted":49}}},{"year":2039,"event":{"retired":183}},{"year":2039,"event":{"stored":[501,"harvest"]}},{"year":2046,"event":{"tested":{"seeds":50,"sprouted":40}}},{"year":2048,"event":{"thawed":5}},{"year":2049,"event":{"tested":{"seeds":50,"sprouted":17}}},{"year":2051,"event":{"sown":{"seeds":160,"sprouted":43}}},{"year":2051,"event":{"retired":241}},{"year":2051,"event":{"stored":[640,"harvest"]}}],"orders":[]},{"id":59,"seeds":326,"ledger":[{"year":2022,"event":{"stored":[344,"collection"]}},{"year":2031,"event":{"tested":{"seeds":50,"sprouted":46}}},{"year":2037,"event":{"thawed":5}},{"year":2038,"event":{"tested":{"seeds":50,"sprouted":26}}},{"year":2046,"event":{"sown":{"seeds":160,"sprouted":48}}},{"year":2046,"event":{"ruined":"drought"}},{"year":2047,"event":{"sown":{"seeds":84,"sprouted":21}}},{"year":2047,"event":{"stored":[209,"harvest"]}},{"year":2048,"event":{"thawed":5}},{"year":2049,"event":{"tested":{"seeds":20,"sprouted":7}}},{"year":2050,"event":{"sown":{"seeds":160,"sprouted":23}}},{"year":2050,"event":{"retired":29}},{"year":2050,"event":{"stored":[326,"harvest"]}}],"orders":[]},{"id":60,"seeds":181,"ledger":[{"year":1992,"event":{"stored":[496,"collection"]}},{"year":2030,"event":{"tested":{"seeds":50,"sprouted":16}}},{"year":2035,"event":{"sown":{"seeds":160,"sprouted":26}}},{"year":2035,"event":{"retired":286}},{"year":2035,"event":{"stored":[321,"harvest"]}},{"year":2043,"event":{"shipped":[120,"university"]}},{"year":2053,"event":{"tested":{"seeds":20,"sprouted":16}}}],"orders":[]},{"id":61,"seeds":324,"ledger":[{"year":2020,"event":{"stored":[404,"collection"]}},{"year":2043,"event":{"tested":{"seeds":50,"sprouted":41}}},{"year":2050,"event":{"shipped":[30,"school"]}}],"orders":[{"purpose":"testing","seeds":50,"author":"console"}]},{"id":62,"seeds":341,"ledger":[{"year":2026,"event":{"stored":[491,"collection"]}},{"year":2029,"event":{"tested":{"seeds":50,"sprouted":46}}},{"year":2044,"event":{"tested":{"seeds":50,"sprouted":40}}},{"year":2052,"event":{"tested":{"seeds":50,"sprouted":30}}}],"orders":[]},{"id":63,"seeds":210,"ledger":[{"year":2011,"event":{"stored":[260,"collection"]}},{"year":2035,"event":{"tested":{"seeds":50,"sprouted":45}}}],"orders":[]},{"id":64,"seeds":519,"ledger":[{"year":1998,"event":{"stored":[286,"collection"]}},{"year":2027,"event":{"tested":{"seeds":50,"sprouted":22}}},{"year":2035,"event":{"sown":{"seeds":160,"sprouted":48}}},{"year":2035,"event":{"retired":76}},{"year":2035,"event":{"stored":[629,"harvest"]}},{"year":2046,"event":{"shipped":[60,"savers"]}},{"year":2053,"event":{"tested":{"seeds":50,"sprouted":13}}}],"orders":[]},{"id":65,"seeds":179,"ledger":[{"year":2013,"event":{"stored":[209,"collection"]}},{"year":2036,"event":{"shipped":[30,"school"]}}],"orders":[]},{"id":66,"seeds":326,"ledger":[{"year":2009,"event":{"stored":[576,"collection"]}},{"year":2024,"event":{"tested":{"seeds":50,"sprouted":45}}},{"year":2031,"event":{"shipped":[150,"farmers"]}},{"year":2051,"event":{"tested":{"seeds":50,"sprouted":34}}}],"orders":[]},{"id":67,"seeds":250,"ledger":[{"year":2023,"event":{"stored":[300,"collection"]}},{"year":2044,"event":{"tested":{"seeds":50,"sprouted":41}}}],"orders":[{"purpose":"testing","seeds":50,"author":"console"}]},{"id":68,"seeds":173,"ledger":[{"year":2015,"event":{"stored":[323,"collection"]}},{"year":2032,"event":{"shipped":[50,"chef"]}},{"year":2040,"event":{"tested":{"seeds":50,"sprouted":32}}},{"year":2050,"event":{"tested":{"seeds":50,"sprouted":16}}}],"orders":[]},{"id":69,"seeds":153,"ledger":[{"year":2016,"event":{"stored":[393,"collection"]}},{"year":2037,"event":{"shipped":[30,"school"]}},{"year":2040,"event":{"tested":{"seeds":50,"sprouted":6}}},{"year":2041,"event":{"sown":{"seeds":160,"sprouted":15}}}],"orders":[]},{"id":70,"seeds":223,"ledger":[{"year":2015,"event":{"stored":[323,"collection"]}},{"year":2025,"event":{"tested":{"seeds":50,"sprouted":44}}},{"year":2041,"event":{"tested":{"seeds":50,"sprouted":42}}}],"orders":[]},{"id":71,"seeds":590,"ledger":[{"year":2012,"event":{"stored":[403,"collection"]}},{"year":2036,"event":{"tested":{"seeds":50,"sprouted":25}}},{"year":2045,"event":{"sown":{"seeds":160,"sprouted":37}}},{"year":2045,"event":{"retired":193}},{"year":2045,"event":{"stored":[590,"harvest"]}}],"orders":[]},{"id":72,"seeds":306,"ledger":[{"year":1985,"event":{"stored":[406,"collection"]}},{"year":2020,"event":{"tested":{"seeds":50,"sprouted":38}}},{"year":2045,"event":{"tested":{"seeds":50,"sprouted":22}}}],"orders":[]},{"id":73,"seeds":386,"ledger":[{"year":1996,"event":{"stored":[436,"collection"]}},{"year":2023,"event":{"tested":{"seeds":50,"sprouted":46}}}],"orders":[]},{"id":74,"seeds":554,"ledger":[{"year":2002,"event":{"stored":[588,"collection"]}},{"year":2024,"event":{"tested":{"seeds":50,"sprouted":35}}},{"year":2034,"event":{"tested":{"seeds":50,"sprouted":26}}},{"year":2049,"event":{"sown":{"seeds":160,"sprouted":44}}},{"year":2049,"event":{"retired":328}},{"year":2049,"event":{"stored":[554,"harvest"]}}],"orders":[]},{"id":75,"seeds":674,"ledger":[{"year":2016,"event":{"stored":[924,"collection"]}},{"year":2032,"event":{"tested":{"seeds":50,"sprouted":37}}},{"year":2038,"event":{"tested":{"seeds":50,"sprouted":22}}},{"year":2044,"event":{"shipped":[120,"university"]}},{"year":2044,"event":{"sown":{"seeds":320,"sprouted":59}}},{"year":2044,"event":{"retired":384}},{"year":2044,"event":{"stored":[724,"harvest"]}},{"year":2053,"event":{"tested":{"seeds":50,"sprouted":43}}}],"orders":[]},{"id":76,"seeds":971,"ledger":[{"year":2028,"event":{"stored":[963,"collection"]}},{"year":2029,"event":{"tested":{"seeds":50,"sprouted":46}}},{"year":2037,"event":{"tested":{"seeds":50,"sprouted":36}}},{"year":2040,"event":{"tested":{"seeds":50,"sprouted":31}}},{"year":2045,"event":{"sown":{"seeds":320,"sprouted":77}}},{"year":2045,"event":{"retired":493}},{"year":2045,"event":{"stored":[1021,"harvest"]}},{"year":2054,"event":{"tested":{"seeds":50,"sprouted":34}}}],"orders":[]},{"id":77,"seeds":0,"ledger":[{"year":2011,"event":{"stored":[675,"collection"]}},{"year":2030,"event":{"tested":{"seeds":50,"sprouted":37}}},{"year":2037,"event":{"tested":{"seeds":50,"sprouted":25}}},{"year":2049,"event":{"sown":{"seeds":320,"sprouted":66}}},{"year":2049,"event":{"ruined":"voles"}},{"year":2050,"event":{"sown":{"seeds":255,"sprouted":38}}}],"orders":[]},{"id":78,"seeds":672,"ledger":[{"year":2015,"event":{"stored":[1228,"collection"]}},{"year":2031,"event":{"tested":{"seeds":50,"sprouted":38}}},{"year":2037,"event":{"tested":{"seeds":50,"sprouted":28}}},{"year":2050,"event":{"sown":{"seeds":320,"sprouted":47}}},{"year":2050,"event":{"retired":808}},{"year":2050,"event":{"stored":[672,"harvest"]}}],"orders":[]},{"id":79,"seeds":844,"ledger":[{"year":2016,"event":{"stored":[944,"collection"]}},{"year":2032,"event":{"tested":{"seeds":50,"sprouted":43}}},{"year":2045,"event":{"tested":{"seeds":50,"sprouted":23}}}],"orders":[]},{"id":80,"seeds":1125,"ledger":[{"year":2029,"event":{"stored":[860,"collection"]}},{"year":2039,"event":{"tested":{"seeds":50,"sprouted":31}}},{"year":2042,"event":{"sown":{"seeds":236,"sprouted":149}}},{"year":2042,"event":{"retired":574}},{"year":2042,"event":{"stored":[1175,"harvest"]}},{"year":2051,"event":{"tested":{"seeds":50,"sprouted":46}}}],"orders":[]},{"id":81,"seeds":993,"ledger":[{"year":2029,"event":{"stored":[492,"collection"]}},{"year":2029,"event":{"tested":{"seeds":50,"sprouted":50}}},{"year":2040,"event":{"tested":{"seeds":50,"sprouted":36}}},{"year":2044,"event":{"tested":{"seeds":50,"sprouted":24}}},{"year":2051,"event":{"sown":{"seeds":320,"sprouted":95}}},{"year":2051,"event":{"retired":22}},{"year":2051,"event":{"stored":[993,"harvest"]}}],"orders":[]},{"id":82,"seeds":801,"ledger":[{"year":2018,"event":{"stored":[659,"collection"]}},{"year":2018,"event":{"tested":{"seeds":50,"sprouted":46}}},{"year":2033,"event":{"tested":{"seeds":50,"sprouted":28}}},{"year":2037,"event":{"sown":{"seeds":286,"sprouted":88}}},{"year":2037,"event":{"retired":273}},{"year":2037,"event":{"stored":[961,"harvest"]}},{"year":2045,"event":{"shipped":[60,"savers"]}},{"year":2047,"event":{"tested":{"seeds":50,"sprouted":43}}},{"year":2053,"event":{"tested":{"seeds":50,"sprouted":33}}}],"orders":[]},{"id":83,"seeds":955,"ledger":[{"year":2025,"event":{"stored":[1155,"collection"]}},{"year":2026,"event":{"tested":{"seeds":50,"sprouted":50}}},{"year":2036,"event":{"tested":{"seeds":50,"sprouted":40}}},{"year":2041,"event":{"tested":{"seeds":50,"sprouted":36}}},{"year":2049,"event":{"tested":{"seeds":50,"sprouted":23}}}],"orders":[]},{"id":84,"seeds":552,"ledger":[{"year":2003,"event":{"stored":[886,"collection"]}},{"year":2030,"event":{"sown":{"seeds":320,"sprouted":75}}},{"year":2030,"event":{"retired":566}},{"year":2030,"event":{"stored":[648,"harvest"]}},{"year":2040,"event":{"tested":{"seeds":50,"sprouted":38}}},{"year":2044,"event":{"tested":{"seeds":50,"sprouted":33}}},{"year":2054,"event":{"sown":{"seeds":320,"sprouted":51}}},{"year":2054,"event":{"retired":228}},{"year":2054,"event":{"stored":[552,"harvest"]}}],"orders":[]},{"id":85,"seeds":597,"ledger":[{"year":2024,"event":{"stored":[588,"collection"]}},{"year":2027,"event":{"tested":{"seeds":50,"sprouted":46}}},{"year":2034,"event":{"tested":{"seeds":50,"sprouted":36}}},{"year":2038,"event":{"tested":{"seeds":50,"sprouted":28}}},{"year":2042,"event":{"sown":{"seeds":297,"sprouted":129}}},{"year":2042,"event":{"retired":141}},{"year":2042,"event":{"stored":[647,"harvest"]}},{"year":2051,"event":{"tested":{"seeds":50,"sprouted":48}}}],"orders":[]},{"id":86,"seeds":715,"ledger":[{"year":2013,"event":{"stored":[899,"collection"]}},{"year":2030,"event":{"tested":{"seeds":50,"sprouted":18}}},{"year":2032,"event":{"sown":{"seeds":320,"sprouted":58}}},{"year":2032,"event":{"retired":529}},{"year":2032,"event":{"stored":[845,"harvest"]}},{"year":2042,"event":{"tested":{"seeds":50,"sprouted":40}}},{"year":2046,"event":{"tested":{"seeds":50,"sprouted":34}}},{"year":2052,"event":{"shipped":[30,"school"]}}],"orders":[]},{"id":87,"seeds":836,"ledger":[{"year":2009,"event":{"stored":[873,"collection"]}},{"year":2019,"event":{"tested":{"seeds":50,"sprouted":40}}},{"year":2030,"event":{"tested":{"seeds":50,"sprouted":20}}},{"year":2033,"event":{"sown":{"seeds":320,"sprouted":100}}},{"year":2033,"event":{"retired":453}},{"year":2033,"event":{"stored":[716,"harvest"]}},{"year":2042,"event":{"tested":{"seeds":50,"sprouted":33}}},{"year":2045,"event":{"tested":{"seeds":50,"sprouted":24}}},{"year":2048,"event":{"sown":{"seeds":320,"sprouted":111}}},{"year":2048,"event":{"retired":296}},{"year":2048,"event":{"stored":[836,"harvest"]}}],"orders":[]},{"id":88,"seeds":893,"ledger":[{"year":2013,"event":{"stored":[1043,"collection"]}},{"year":2031,"event":{"tested":{"seeds":50,"sprouted":42}}},{"year":2033,"event":{"shipped":[50,"chef"]}},{"year":2044,"event":{"tested":{"seeds":50,"sprouted":29}}}],"orders":[]},{"id":89,"seeds":1208,"ledger":[{"year":2014,"event":{"stored":[515,"collection"]}},{"year":2031,"event":{"tested":{"seeds":50,"sprouted":34}}},{"year":2037,"event":{"tested":{"seeds":50,"sprouted":25}}},{"year":2045,"event":{"sown":{"seeds":320,"sprouted":82}}},{"year":2045,"event":{"retired":95}},{"year":2045,"event":{"stored":[1258,"harvest"]}},{"year":2054,"event":{"tested":{"seeds":50,"sprouted":43}}}],"orders":[]},{"id":90,"seeds":1090,"ledger":[{"year":2012,"event":{"stored":[1190,"collection"]}},{"year":2031,"event":{"tested":{"seeds":50,"sprouted":37}}},{"year":2037,"event":{"tested":{"seeds":50,"sprouted":31}}}],"orders":[]},{"id":91,"seeds":347,"ledger":[{"year":2026,"event":{"stored":[467,"collection"]}},{"year":2029,"event":{"tested":{"seeds":50,"sprouted":49}}},{"year":2043,"event":{"tested":{"seeds":50,"sprouted":33}}},{"year":2048,"event":{"tested":{"seeds":20,"sprouted":11}}}],"orders":[]},{"id":92,"seeds":652,"ledger":[{"year":2029,"event":{"stored":[752,"collection"]}},{"year":2041,"event":{"tested":{"seeds":50,"sprouted":40}}},{"year":2047,"event":{"tested":{"seeds":50,"sprouted":27}}}],"orders":[]},{"id":93,"seeds":808,"ledger":[{"year":2024,"event":{"stored":[576,"collection"]}},{"year":2028,"event":{"tested":{"seeds":50,"sprouted":45}}},{"year":2034,"event":{"tested":{"seeds":50,"sprouted":41}}},{"year":2039,"event":{"tested":{"seeds":50,"sprouted":34}}},{"year":2052,"event":{"sown":{"seeds":320,"sprouted":59}}},{"year":2052,"event":{"retired":106}},{"year":2052,"event":{"stored":[808,"harvest"]}}],"orders":[]},{"id":94,"seeds":831,"ledger":[{"year":2027,"event":{"stored":[931,"collection"]}},{"year":2040,"event":{"tested":{"seeds":50,"sprouted":46}}},{"year":2054,"event":{"tested":{"seeds":50,"sprouted":38}}}],"orders":[]},{"id":95,"seeds":1198,"ledger":[{"year":2024,"event":{"stored":[777,"collection"]}},{"year":2024,"event":{"tested":{"seeds":50,"sprouted":47}}},{"year":2035,"event":{"tested":{"seeds":50,"sprouted":36}}},{"year":2039,"event":{"tested":{"seeds":50,"sprouted":24}}},{"year":2043,"event":{"sown":{"seeds":320,"sprouted":108}}},{"year":2043,"event":{"retired":307}},{"year":2043,"event":{"stored":[1248,"harvest"]}},{"year":2053,"event":{"tested":{"seeds":50,"sprouted":41}}}],"orders":[]},{"id":96,"seeds":869,"ledger":[{"year":2025,"event":{"stored":[985,"collection"]}},{"year":2029,"event":{"tested":{"seeds":50,"sprouted":46}}},{"year":2037,"event":{"tested":{"seeds":50,"sprouted":35}}},{"year":2041,"event":{"tested":{"seeds":50,"sprouted":23}}},{"year":2046,"event":{"shipped":[50,"chef"]}},{"year":2046,"event":{"sown":{"seeds":320,"sprouted":62}}},{"year":2046,"event":{"retired":465}},{"year":2046,"event":{"stored":[869,"harvest"]}}],"orders":[]},{"id":97,"seeds":391,"ledger":[{"year":2007,"event":{"stored":[1280,"collection"]}},{"year":2030,"event":{"tested":{"seeds":50,"sprouted":33}}},{"year":2035,"event":{"shipped":[30,"school"]}},{"year":2039,"event":{"tested":{"seeds":50,"sprouted":25}}},{"year":2053,"event":{"sown":{"seeds":320,"sprouted":42}}},{"year":2053,"event":{"retired":830}},{"year":2053,"event":{"stored":[391,"harvest"]}}],"orders":[]},{"id":98,"seeds":546,"ledger":[{"year":2009,"event":{"stored":[726,"collection"]}},{"year":2026,"event":{"tested":{"seeds":50,"sprouted":42}}},{"year":2041,"event":{"tested":{"seeds":50,"sprouted":22}}},{"year":2053,"event":{"sown":{"seeds":320,"sprouted":40}}},{"year":2053,"event":{"retired":306}},{"year":2053,"event":{"stored":[546,"harvest"]}}],"orders":[]},{"id":99,"seeds":1026,"ledger":[{"year":2015,"event":{"stored":[364,"collection"]}},{"year":2032,"event":{"tested":{"seeds":20,"sprouted":11}}},{"year":2033,"event":{"tested":{"seeds":20,"sprouted":10}}},{"year":2038,"event":{"sown":{"seeds":320,"sprouted":88}}},{"year":2038,"event":{"retired":4}},{"year":2038,"event":{"stored":[1076,"harvest"]}},{"year":2048,"event":{"tested":{"seeds":50,"sprouted":45}}}],"orders":[]},{"id":100,"seeds":1036,"ledger":[{"year":2013,"event":{"stored":[921,"collection"]}},{"year":2027,"event":{"tested":{"seeds":50,"sprouted":39}}},{"year":2034,"event":{"tested":{"seeds":50,"sprouted":29}}},{"year":2043,"event":{"sown":{"seeds":320,"sprouted":85}}},{"year":2043,"event":{"retired":501}},{"year":2043,"event":{"stored":[1086,"harvest"]}},{"year":2053,"event":{"tested":{"seeds":50,"sprouted":33}}}],"orders":[]},{"id":101,"seeds":622,"ledger":[{"year":2002,"event":{"stored":[550,"collection"]}},{"year":2022,"event":{"tested":{"seeds":50,"sprouted":33}}},{"year":2031,"event":{"tested":{"seeds":50,"sprouted":24}}},{"year":2038,"event":{"sown":{"seeds":320,"sprouted":102}}},{"year":2038,"event":{"retired":130}},{"year":2038,"event":{"stored":[672,"harvest"]}},{"year":2048,"event":{"tested":{"seeds":50,"sprouted":48}}}],"orders":[]},{"id":102,"seeds":479,"ledger":[{"year":2022,"event":{"stored":[579,"collection"]}},{"year":2034,"event":{"tested":{"seeds":50,"sprouted":45}}},{"year":2050,"event":{"tested":{"seeds":50,"sprouted":32}}}],"orders":[]},{"id":103,"seeds":943,"ledger":[{"year":2015,"event":{"stored":[1043,"collection"]}},{"year":2032,"event":{"tested":{"seeds":50,"sprouted":40}}},{"year":2042,"event":{"tested":{"seeds":50,"sprouted":27}}}],"orders":[]},{"id":104,"seeds":1052,"ledger":[{"year":2023,"event":{"stored":[1267,"collection"]}},{"year":2026,"event":{"tested":{"seeds":50,"sprouted":49}}},{"year":2041,"event":{"tested":{"seeds":50,"sprouted":26}}},{"year":2051,"event":{"sown":{"seeds":320,"sprouted":75}}},{"year":2051,"event":{"retired":847}},{"year":2051,"event":{"stored":[1052,"harvest"]}}],"orders":[]},{"id":105,"seeds":273,"ledger":[{"year":1992,"event":{"stored":[366,"collection"]}},{"year":2025,"event":{"tested":{"seeds":50,"sprouted":19}}},{"year":2032,"event":{"sown":{"seeds":160,"sprouted":27}}},{"year":2032,"event":{"retired":156}},{"year":2032,"event":{"stored":[323,"harvest"]}},{"year":2050,"event":{"tested":{"seeds":50,"sprouted":30}}}],"orders":[]},{"id":106,"seeds":522,"ledger":[{"year":2003,"event":{"stored":[528,"collection"]}},{"year":2031,"event":{"tested":{"seeds":50,"sprouted":24}}},{"year":2039,"event":{"sown":{"seeds":160,"sprouted":55}}},{"year":2039,"event":{"retired":318}},{"year":2039,"event":{"stored":[572,"harvest"]}},{"year":2053,"event":{"tested":{"seeds":50,"sprouted":45}}}],"orders":[]},{"id":107,"seeds":182,"ledger":[{"year":1996,"event":{"stored":[164,"collection"]}},{"year":2033,"event":{"sown":{"seeds":160,"sprouted":112}}},{"year":2033,"event":{"retired":4}},{"year":2033,"event":{"stored":[352,"harvest"]}},{"year":2049,"event":{"shipped":[120,"university"]}},{"year":2051,"event":{"tested":{"seeds":50,"sprouted":46}}}],"orders":[]},{"id":108,"seeds":436,"ledger":[{"year":2018,"event":{"stored":[536,"collection"]}},{"year":2037,"event":{"tested":{"seeds":50,"sprouted":42}}},{"year":2052,"event":{"tested":{"seeds":50,"sprouted":32}}}],"orders":[]},{"id":109,"seeds":162,"ledger":[{"year":2029,"event":{"stored":[352,"collection"]}},{"year":2038,"event":{"shipped":[150,"farmers"]}},{"year":2045,"event":{"tested":{"seeds":20,"sprouted":13}}},{"year":2046,"event":{"tested":{"seeds":20,"sprouted":16}}}],"orders":[]},{"id":110,"seeds":440,"ledger":[{"year":2003,"event":{"stored":[609,"collection"]}},{"year":2031,"event":{"tested":{"seeds":50,"sprouted":35}}},{"year":2043,"event":{"tested":{"seeds":50,"sprouted":15}}},{"year":2052,"event":{"shipped":[120,"university"]}},{"year":2053,"event":{"sown":{"seeds":160,"sprouted":28}}},{"year":2053,"event":{"retired":229}},{"year":2053,"event":{"stored":[440,"harvest"]}}],"orders":[]},{"id":111,"seeds":500,"ledger":[{"year":1996,"event":{"stored":[542,"collection"]}},{"year":2030,"event":{"tested":{"seeds":50,"sprouted":11}}},{"year":2031,"event":{"sown":{"seeds":160,"sprouted":32}}},{"year":2031,"event":{"ruined":"drought"}},{"year":2032,"event":{"sown":{"seeds":160,"sprouted":38}}},{"year":2032,"event":{"retired":172}},{"year":2032,"event":{"stored":[550,"harvest"]}},{"year":2050,"event":{"tested":{"seeds":50,"sprouted":46}}}],"orders":[]},{"id":112,"seeds":445,"ledger":[{"year":2009,"event":{"stored":[545,"collection"]}},{"year":2033,"event":{"tested":{"seeds":50,"sprouted":33}}},{"year":2041,"event":{"tested":{"seeds":50,"sprouted":24}}}],"orders":[]},{"id":113,"seeds":166,"ledger":[{"year":2014,"event":{"stored":[236,"collection"]}},{"year":2024,"event":{"tested":{"seeds":50,"sprouted":44}}},{"year":2039,"event":{"tested":{"seeds":20,"sprouted":12}}}],"orders":[]},{"id":114,"seeds":503,"ledger":[{"year":2003,"event":{"stored":[603,"collection"]}},{"year":2026,"event":{"tested":{"seeds":50,"sprouted":36}}},{"year":2036,"event":{"tested":{"seeds":50,"sprouted":35}}}],"orders":[]},{"id":115,"seeds":445,"ledger":[{"year":1991,"event":{"stored":[275,"collection"]}},{"year":2030,"event":{"sown":{"seeds":160,"sprouted":61}}},{"year":2030,"event":{"retired":115}},{"year":2030,"event":{"stored":[495,"harvest"]}},{"year":2048,"event":{"tested":{"seeds":50,"sprouted":43}}}],"orders":[]},{"id":116,"seeds":431,"ledger":[{"year":1994,"event":{"stored":[534,"collection"]}},{"year":2030,"event":{"tested":{"seeds":50,"sprouted":16}}},{"year":2034,"event":{"sown":{"seeds":160,"sprouted":41}}},{"year":2034,"event":{"retired":324}},{"year":2034,"event":{"stored":[481,"harvest"]}},{"year":2052,"event":{"tested":{"seeds":50,"sprouted":44}}}],"orders":[]},{"id":117,"seeds":295,"ledger":[{"year":2008,"event":{"stored":[454,"collection"]}},{"year":2019,"event":{"tested":{"seeds":50,"sprouted":32}}},{"year":2030,"event":{"sown":{"seeds":160,"sprouted":46}}},{"year":2030,"event":{"retired":244}},{"year":2030,"event":{"stored":[345,"harvest"]}},{"year":2048,"event":{"tested":{"seeds":50,"sprouted":45}}}],"orders":[]},{"id":118,"seeds":389,"ledger":[{"year":2014,"event":{"stored":[489,"collection"]}},{"year":2034,"event":{"tested":{"seeds":50,"sprouted":44}}},{"year":2054,"event":{"tested":{"seeds":50,"sprouted":25}}}],"orders":[]},{"id":119,"seeds":483,"ledger":[{"year":2012,"event":{"stored":[348,"collection"]}},{"year":2025,"event":{"tested":{"seeds":50,"sprouted":30}}},{"year":2031,"event":{"tested":{"seeds":50,"sprouted":15}}},{"year":2032,"event":{"sown":{"seeds":160,"sprouted":36}}},{"year":2032,"event":{"retired":88}},{"year":2032,"event":{"stored":[533,"harvest"]}},{"year":2050,"event":{"tested":{"seeds":50,"sprouted":31}}}],"orders":[]},{"id":120,"seeds":360,"ledger":[{"year":1972,"event":{"stored":[608,"collection"]}},{"year":2020,"event":{"tested":{"seeds":50,"sprouted":23}}},{"year":2036,"event":{"sown":{"seeds":160,"sprouted":54}}},{"year":2036,"event":{"retired":398}},{"year":2036,"event":{"stored":[360,"harvest"]}},{"year":2045,"event":{"thawed":11}}],"orders":[{"purpose":"testing","seeds":50,"author":"console"}]},{"id":121,"seeds":372,"ledger":[{"year":2013,"event":{"stored":[472,"collection"]}},{"year":2018,"event":{"tested":{"seeds":50,"sprouted":49}}},{"year":2045,"event":{"thawed":11}},{"year":2048,"event":{"tested":{"seeds":50,"sprouted":31}}}],"orders":[]},{"id":122,"seeds":583,"ledger":[{"year":2001,"event":{"stored":[633,"collection"]}},{"year":2040,"event":{"tested":{"seeds":50,"sprouted":31}}},{"year":2045,"event":{"thawed":11}}],"orders":[]},{"id":123,"seeds":411,"ledger":[{"year":1989,"event":{"stored":[195,"collection"]}},{"year":2033,"event":{"tested":{"seeds":20,"sprouted":7}}},{"year":2040,"event":{"sown":{"seeds":160,"sprouted":29}}},{"year":2040,"event":{"retired":15}},{"year":2040,"event":{"stored":[411,"harvest"]}},{"year":2045,"event":{"thawed":11}}],"orders":[{"purpose":"testing","seeds":50,"author":"console"}]},{"id":124,"seeds":174,"ledger":[{"year":2028,"event":{"stored":[224,"collection"]}},{"year":2045,"event":{"thawed":11}},{"year":2052,"event":{"tested":{"seeds":50,"sprouted":28}}}],"orders":[]},{"id":125,"seeds":382,"ledger":[{"year":1985,"event":{"stored":[499,"collection"]}},{"year":2033,"event":{"tested":{"seeds":50,"sprouted":20}}},{"year":2046,"event":{"sown":{"seeds":160,"sprouted":42}}},{"year":2046,"event":{"retired":289}},{"year":2046,"event":{"stored":[382,"harvest"]}}],"orders":[]},{"id":126,"seeds":329,"ledger":[{"year":1981,"event":{"stored":[568,"collection"]}},{"year":2031,"event":{"tested":{"seeds":50,"sprouted":21}}},{"year":2048,"event":{"sown":{"seeds":160,"sprouted":40}}},{"year":2048,"event":{"retired":358}},{"year":2048,"event":{"stored":[329,"harvest"]}}],"orders":[]},{"id":127,"seeds":144,"ledger":[{"year":2011,"event":{"stored":[404,"collection"]}},{"year":2021,"event":{"tested":{"seeds":50,"sprouted":46}}},{"year":2045,"event":{"thawed":11}},{"year":2046,"event":{"tested":{"seeds":50,"sprouted":5}}},{"year":2047,"event":{"sown":{"seeds":160,"sprouted":9}}}],"orders":[]},{"id":128,"seeds":623,"ledger":[{"year":2004,"event":{"stored":[307,"collection"]}},{"year":2023,"event":{"tested":{"seeds":50,"sprouted":36}}},{"year":2034,"event":{"tested":{"seeds":50,"sprouted":25}}},{"year":2046,"event":{"sown":{"seeds":160,"sprouted":40}}},{"year":2046,"event":{"retired":47}},{"year":2046,"event":{"stored":[623,"harvest"]}}],"orders":[]},{"id":129,"seeds":160,"ledger":[{"year":2022,"event":{"stored":[260,"collection"]}},{"year":2023,"event":{"tested":{"seeds":50,"sprouted":48}}},{"year":2045,"event":{"thawed":11}},{"year":2048,"event":{"tested":{"seeds":50,"sprouted":45}}}],"orders":[]},{"id":130,"seeds":165,"ledger":[{"year":1997,"event":{"stored":[185,"collection"]}},{"year":2036,"event":{"tested":{"seeds":20,"sprouted":18}}},{"year":2045,"event":{"thawed":11}}],"orders":[]},{"id":131,"seeds":472,"ledger":[{"year":1979,"event":{"stored":[622,"collection"]}},{"year":2031,"event":{"tested":{"seeds":50,"sprouted":37}}},{"year":2044,"event":{"shipped":[50,"chef"]}},{"year":2045,"event":{"thawed":11}},{"year":2054,"event":{"tested":{"seeds":50,"sprouted":19}}}],"orders":[]},{"id":132,"seeds":311,"ledger":[{"year":1989,"event":{"stored":[219,"collection"]}},{"year":2019,"event":{"tested":{"seeds":50,"sprouted":24}}},{"year":2032,"event":{"sown":{"seeds":160,"sprouted":30}}},{"year":2032,"event":{"retired":9}},{"year":2032,"event":{"stored":[361,"harvest"]}},{"year":2045,"event":{"thawed":11}},{"year":2054,"event":{"tested":{"seeds":50,"sprouted":37}}}],"orders":[{"purpose":{"shipping":"school"},"seeds":30,"author":"console"}]},{"id":133,"seeds":308,"ledger":[{"year":2014,"event":{"stored":[408,"collection"]}},{"year":2018,"event":{"tested":{"seeds":50,"sprouted":49}}},{"year":2045,"event":{"thawed":11}},{"year":2048,"event":{"tested":{"seeds":50,"sprouted":14}}}],"orders":[]},{"id":134,"seeds":213,"ledger":[{"year":2024,"event":{"stored":[433,"collection"]}},{"year":2028,"event":{"tested":{"seeds":50,"sprouted":48}}},{"year":2035,"event":{"shipped":[120,"university"]}},{"year":2045,"event":{"thawed":11}},{"year":2052,"event":{"tested":{"seeds":50,"sprouted":43}}}],"orders":[]},{"id":135,"seeds":1055,"ledger":[{"year":2006,"event":{"stored":[534,"collection"]}},{"year":2020,"event":{"tested":{"seeds":50,"sprouted":39}}},{"year":2032,"event":{"tested":{"seeds":50,"sprouted":22}}},{"year":2038,"event":{"sown":{"seeds":320,"sprouted":126}}},{"year":2038,"event":{"retired":114}},{"year":2038,"event":{"stored":[1105,"harvest"]}},{"year":2045,"event":{"thawed":11}},{"year":2047,"event":{"tested":{"seeds":50,"sprouted":45}}}],"orders":[]},{"id":136,"seeds":626,"ledger":[{"year":2020,"event":{"stored":[742,"collection"]}},{"year":2023,"event":{"tested":{"seeds":50,"sprouted":47}}},{"year":2039,"event":{"shipped":[200,"breeder"]}},{"year":2040,"event":{"tested":{"seeds":50,"sprouted":18}}},{"year":2041,"event":{"sown":{"seeds":320,"sprouted":110}}},{"year":2041,"event":{"retired":122}},{"year":2041,"event":{"stored":[676,"harvest"]}},{"year":2045,"event":{"thawed":11}},{"year":2048,"event":{"tested":{"seeds":50,"sprouted":46}}}],"orders":[]},{"id":137,"seeds":864,"ledger":[{"year":2029,"event":{"stored":[1164,"collection"]}},{"year":2029,"event":{"tested":{"seeds":50,"sprouted":44}}},{"year":2042,"event":{"shipped":[150,"farmers"]}},{"year":2045,"event":{"tested":{"seeds":50,"sprouted":43}}},{"year":2045,"event":{"thawed":11}},{"year":2051,"event":{"tested":{"seeds":50,"sprouted":35}}}],"orders":[]},{"id":138,"seeds":320,"ledger":[{"year":2028,"event":{"stored":[1196,"collection"]}},{"year":2028,"event":{"tested":{"seeds":50,"sprouted":49}}},{"year":2044,"event":{"tested":{"seeds":50,"sprouted":37}}},{"year":2045,"event":{"thawed":11}},{"year":2046,"event":{"tested":{"seeds":50,"sprouted":19}}},{"year":2048,"event":{"shipped":[60,"savers"]}},{"year":2051,"event":{"shipped":[50,"chef"]}},{"year":2054,"event":{"sown":{"seeds":320,"sprouted":28}}},{"year":2054,"event":{"retired":616}},{"year":2054,"event":{"stored":[320,{"grower":"savers"}]}}],"orders":[]},{"id":139,"seeds":867,"ledger":[{"year":2019,"event":{"stored":[816,"collection"]}},{"year":2025,"event":{"tested":{"seeds":50,"sprouted":43}}},{"year":2033,"event":{"tested":{"seeds":50,"sprouted":38}}},{"year":2038,"event":{"tested":{"seeds":50,"sprouted":21}}},{"year":2042,"event":{"sown":{"seeds":320,"sprouted":104}}},{"year":2042,"event":{"ruined":"drought"}},{"year":2044,"event":{"sown":{"seeds":320,"sprouted":67}}},{"year":2044,"event":{"retired":26}},{"year":2044,"event":{"stored":[917,"harvest"]}},{"year":2045,"event":{"thawed":11}},{"year":2051,"event":{"tested":{"seeds":50,"sprouted":7}}}],"orders":[]},{"id":140,"seeds":570,"ledger":[{"year":2015,"event":{"stored":[1168,"collection"]}},{"year":2035,"event":{"tested":{"seeds":50,"sprouted":14}}},{"year":2036,"event":{"sown":{"seeds":320,"sprouted":63}}},{"year":2036,"event":{"retired":798}},{"year":2036,"event":{"stored":[620,"harvest"]}},{"year":2045,"event":{"thawed":11}},{"year":2046,"event":{"tested":{"seeds":50,"sprouted":41}}}],"orders":[{"purpose":"testing","seeds":50,"author":"console"}]},{"id":141,"seeds":627,"ledger":[{"year":2007,"event":{"stored":[889,"collection"]}},{"year":2032,"event":{"tested":{"seeds":50,"sprouted":17}}},{"year":2035,"event":{"sown":{"seeds":320,"sprouted":102}}},{"year":2035,"event":{"ruined":"hail"}},{"year":2037,"event":{"sown":{"seeds":320,"sprouted":64}}},{"year":2037,"event":{"retired":199}},{"year":2037,"event":{"stored":[677,"harvest"]}},{"year":2045,"event":{"thawed":11}},{"year":2047,"event":{"tested":{"seeds":50,"sprouted":29}}}],"orders":[]},{"id":142,"seeds":861,"ledger":[{"year":2024,"event":{"stored":[934,"collection"]}},{"year":2043,"event":{"tested":{"seeds":50,"sprouted":29}}},{"year":2045,"event":{"thawed":11}},{"year":2046,"event":{"sown":{"seeds":320,"sprouted":67}}},{"year":2046,"event":{"retired":564}},{"year":2046,"event":{"stored":[861,"harvest"]}}],"orders":[]},{"id":143,"seeds":451,"ledger":[{"year":2009,"event":{"stored":[921,"collection"]}},{"year":2018,"event":{"tested":{"seeds":50,"sprouted":46}}},{"year":2036,"event":{"shipped":[120,"university"]}},{"year":2038,"event":{"shipped":[200,"breeder"]}},{"year":2039,"event":{"tested":{"seeds":50,"sprouted":36}}},{"year":2045,"event":{"thawed":11}},{"year":2047,"event":{"tested":{"seeds":50,"sprouted":18}}}],"orders":[]},{"id":144,"seeds":519,"ledger":[{"year":2024,"event":{"stored":[934,"collection"]}},{"year":2024,"event":{"tested":{"seeds":50,"sprouted":49}}},{"year":2037,"event":{"shipped":[120,"university"]}},{"year":2043,"event":{"tested":{"seeds":50,"sprouted":36}}},{"year":2045,"event":{"thawed":11}},{"year":2046,"event":{"tested":{"seeds":50,"sprouted":14}}},{"year":2051,"event":{"sown":{"seeds":320,"sprouted":46}}},{"year":2051,"event":{"retired":344}},{"year":2051,"event":{"stored":[519,"harvest"]}}],"orders":[]},{"id":145,"seeds":450,"ledger":[{"year":1993,"event":{"stored":[595,"collection"]}},{"year":2024,"event":{"tested":{"seeds":50,"sprouted":28}}},{"year":2039,"event":{"sown":{"seeds":320,"sprouted":59}}},{"year":2039,"event":{"retired":225}},{"year":2039,"event":{"stored":[500,"harvest"]}},{"year":2045,"event":{"thawed":11}},{"year":2047,"event":{"tested":{"seeds":50,"sprouted":42}}}],"orders":[]},{"id":146,"seeds":540,"ledger":[{"year":1997,"event":{"stored":[707,"collection"]}},{"year":2030,"event":{"tested":{"seeds":50,"sprouted":21}}},{"year":2038,"event":{"sown":{"seeds":320,"sprouted":91}}},{"year":2038,"event":{"retired":337}},{"year":2038,"event":{"stored":[640,"harvest"]}},{"year":2045,"event":{"thawed":11}},{"year":2047,"event":{"tested":{"seeds":50,"sprouted":33}}},{"year":2053,"event":{"tested":{"seeds":50,"sprouted":25}}}],"orders":[]},{"id":147,"seeds":338,"ledger":[{"year":2028,"event":{"stored":[438,"collection"]}},{"year":2028,"event":{"tested":{"seeds":50,"sprouted":48}}},{"year":2044,"event":{"tested":{"seeds":50,"sprouted":42}}},{"year":2045,"event":{"thawed":11}}],"orders":[]},{"id":148,"seeds":1080,"ledger":[{"year":2028,"event":{"stored":[1180,"collection"]}},{"year":2045,"event":{"tested":{"seeds":50,"sprouted":42}}},{"year":2045,"event":{"thawed":11}},{"year":2050,"event":{"tested":{"seeds":50,"sprouted":29}}}],"orders":[]},{"id":149,"seeds":520,"ledger":[{"year":2009,"event":{"stored":[1260,"collection"]}},{"year":2021,"event":{"tested":{"seeds":50,"sprouted":43}}},{"year":2035,"event":{"tested":{"seeds":50,"sprouted":31}}},{"year":2045,"event":{"thawed":11}},{"year":2046,"event":{"sown":{"seeds":320,"sprouted":39}}},{"year":2047,"event":{"sown":{"seeds":320,"sprouted":33}}}],"orders":[]},{"id":150,"seeds":774,"ledger":[{"year":2011,"event":{"stored":[876,"collection"]}},{"year":2033,"event":{"tested":{"seeds":50,"sprouted":39}}},{"year":2045,"event":{"tested":{"seeds":50,"sprouted":24}}},{"year":2045,"event":{"thawed":11}},{"year":2050,"event":{"sown":{"seeds":320,"sprouted":63}}},{"year":2050,"event":{"retired":456}},{"year":2050,"event":{"stored":[774,"harvest"]}}],"orders":[]},{"id":151,"seeds":858,"ledger":[{"year":2012,"event":{"stored":[988,"collection"]}},{"year":2034,"event":{"tested":{"seeds":50,"sprouted":42}}},{"year":2045,"event":{"thawed":11}},{"year":2048,"event":{"shipped":[30,"school"]}},{"year":2048,"event":{"tested":{"seeds":50,"sprouted":27}}}],"orders":[]},{"id":152,"seeds":338,"ledger":[{"year":2026,"event":{"stored":[518,"collection"]}},{"year":2027,"event":{"tested":{"seeds":50,"sprouted":49}}},{"year":2044,"event":{"shipped":[30,"school"]}},{"year":2044,"event":{"tested":{"seeds":50,"sprouted":43}}},{"year":2045,"event":{"thawed":11}},{"year":2052,"event":{"tested":{"seeds":50,"sprouted":32}}}],"orders":[]},{"id":153,"seeds":502,"ledger":[{"year":1993,"event":{"stored":[662,"collection"]}},{"year":2022,"event":{"tested":{"seeds":50,"sprouted":38}}},{"year":2042,"event":{"tested":{"seeds":50,"sprouted":26}}},{"year":2045,"event":{"thawed":11}},{"year":2052,"event":{"shipped":[60,"savers"]}}],"orders":[]},{"id":154,"seeds":521,"ledger":[{"year":2016,"event":{"stored":[1228,"collection"]}},{"year":2027,"event":{"tested":{"seeds":50,"sprouted":44}}},{"year":2042,"event":{"tested":{"seeds":50,"sprouted":31}}},{"year":2045,"event":{"thawed":11}},{"year":2049,"event":{"sown":{"seeds":320,"sprouted":54}}},{"year":2049,"event":{"retired":808}},{"year":2049,"event":{"stored":[521,"harvest"]}}],"orders":[]},{"id":155,"seeds":733,"ledger":[{"year":2019,"event":{"stored":[1222,"collection"]}},{"year":2040,"event":{"tested":{"seeds":50,"sprouted":27}}},{"year":2052,"event":{"sown":{"seeds":320,"sprouted":74}}},{"year":2052,"event":{"retired":852}},{"year":2052,"event":{"stored":[733,"harvest"]}}],"orders":[]},{"id":156,"seeds":463,"ledger":[{"year":2022,"event":{"stored":[1104,"collection"]}},{"year":2031,"event":{"shipped":[120,"university"]}},{"year":2042,"event":{"tested":{"seeds":50,"sprouted":26}}},{"year":2052,"event":{"sown":{"seeds":320,"sprouted":56}}},{"year":2052,"event":{"retired":614}},{"year":2052,"event":{"stored":[463,"harvest"]}}],"orders":[]},{"id":157,"seeds":321,"ledger":[{"year":2029,"event":{"stored":[361,"collection"]}},{"year":2045,"event":{"tested":{"seeds":20,"sprouted":13}}},{"year":2045,"event":{"thawed":11}},{"year":2046,"event":{"tested":{"seeds":20,"sprouted":12}}}],"orders":[]},{"id":158,"seeds":582,"ledger":[{"year":2006,"event":{"stored":[352,"collection"]}},{"year":2032,"event":{"tested":{"seeds":20,"sprouted":8}}},{"year":2037,"event":{"sown":{"seeds":320,"sprouted":76}}},{"year":2037,"event":{"retired":12}},{"year":2037,"event":{"stored":[632,"harvest"]}},{"year":2045,"event":{"thawed":11}},{"year":2047,"event":{"tested":{"seeds":50,"sprouted":44}}}],"orders":[]},{"id":159,"seeds":1221,"ledger":[{"year":2005,"event":{"stored":[566,"collection"]}},{"year":2031,"event":{"tested":{"seeds":50,"sprouted":29}}},{"year":2045,"event":{"sown":{"seeds":320,"sprouted":93}}},{"year":2045,"event":{"thawed":11}},{"year":2045,"event":{"retired":196}},{"year":2045,"event":{"stored":[1221,"harvest"]}}],"orders":[]},{"id":160,"seeds":338,"ledger":[{"year":2019,"event":{"stored":[438,"collection"]}},{"year":2029,"event":{"tested":{"seeds":50,"sprouted":44}}},{"year":2042,"event":{"tested":{"seeds":50,"sprouted":36}}},{"year":2045,"event":{"thawed":11}}],"orders":[]},{"id":161,"seeds":626,"ledger":[{"year":2017,"event":{"stored":[1046,"collection"]}},{"year":2023,"event":{"tested":{"seeds":50,"sprouted":46}}},{"year":2040,"event":{"tested":{"seeds":50,"sprouted":7}}},{"year":2041,"event":{"sown":{"seeds":320,"sprouted":24}}},{"year":2045,"event":{"thawed":11}}],"orders":[]},{"id":162,"seeds":820,"ledger":[{"year":2011,"event":{"stored":[1020,"collection"]}},{"year":2033,"event":{"tested":{"seeds":50,"sprouted":46}}},{"year":2045,"event":{"thawed":11}},{"year":2050,"event":{"shipped":[150,"farmers"]}}],"orders":[{"purpose":"testing","seeds":50,"author":"console"}]},{"id":163,"seeds":872,"ledger":[{"year":2006,"event":{"stored":[1049,"collection"]}},{"year":2029,"event":{"tested":{"seeds":50,"sprouted":31}}},{"year":2043,"event":{"sown":{"seeds":320,"sprouted":110}}},{"year":2043,"event":{"retired":679}},{"year":2043,"event":{"stored":[922,"harvest"]}},{"year":2045,"event":{"thawed":11}},{"year":2050,"event":{"tested":{"seeds":50,"sprouted":33}}}],"orders":[{"purpose":"testing","seeds":50,"author":"console"}]},{"id":164,"seeds":882,"ledger":[{"year":2014,"event":{"stored":[700,"collection"]}},{"year":2035,"event":{"tested":{"seeds":50,"sprouted":12}}},{"year":2036,"event":{"sown":{"seeds":320,"sprouted":87}}},{"year":2036,"event":{"retired":330}},{"year":2036,"event":{"stored":[932,"harvest"]}},{"year":2045,"event":{"thawed":11}},{"year":2047,"event":{"tested":{"seeds":50,"sprouted":41}}}],"orders":[]},{"id":165,"seeds":1244,"ledger":[{"year":2014,"event":{"stored":[572,"collection"]}},{"year":2030,"event":{"sown":{"seeds":320,"sprouted":223}}},{"year":2030,"event":{"retired":252}},{"year":2030,"event":{"stored":[659,"harvest"]}},{"year":2036,"event":{"tested":{"seeds":50,"sprouted":45}}},{"year":2041,"event":{"tested":{"seeds":50,"sprouted":32}}},{"year":2049,"event":{"sown":{"seeds":320,"sprouted":79}}},{"year":2049,"event":{"retired":239}},{"year":2049,"event":{"stored":[1244,"harvest"]}}],"orders":[{"purpose":"testing","seeds":50,"author":"console"}]},{"id":166,"seeds":1022,"ledger":[{"year":2026,"event":{"stored":[1024,"collection"]}},{"year":2032,"event":{"tested":{"seeds":50,"sprouted":46}}},{"year":2039,"event":{"tested":{"seeds":50,"sprouted":29}}},{"year":2041,"event":{"shipped":[120,"university"]}},{"year":2045,"event":{"sown":{"seeds":320,"sprouted":134}}},{"year":2045,"event":{"thawed":11}},{"year":2045,"event":{"retired":484}},{"year":2045,"event":{"stored":[991,"harvest"]}},{"year":2051,"event":{"tested":{"seeds":50,"sprouted":32}}},{"year":2053,"event":{"tested":{"seeds":50,"sprouted":21}}},{"year":2054,"event":{"sown":{"seeds":308,"sprouted":104}}},{"year":2054,"event":{"retired":583}},{"year":2054,"event":{"stored":[1022,"harvest"]}}],"orders":[]},{"id":167,"seeds":749,"ledger":[{"year":2012,"event":{"stored":[985,"collection"]}},{"year":2030,"event":{"shipped":[60,"savers"]}},{"year":2030,"event":{"sown":{"seeds":320,"sprouted":226}}},{"year":2030,"event":{"retired":605}},{"year":2030,"event":{"stored":[724,"harvest"]}},{"year":2036,"event":{"tested":{"seeds":50,"sprouted":43}}},{"year":2040,"event":{"tested":{"seeds":50,"sprouted":31}}},{"year":2044,"event":{"sown":{"seeds":286,"sprouted":131}}},{"year":2044,"event":{"retired":338}},{"year":2044,"event":{"stored":[849,"harvest"]}},{"year":2045,"event":{"thawed":11}},{"year":2046,"event":{"tested":{"seeds":50,"sprouted":44}}},{"year":2053,"event":{"tested":{"seeds":50,"sprouted":42}}}],"orders":[]},{"id":168,"seeds":676,"ledger":[{"year":2024,"event":{"stored":[1091,"collection"]}},{"year":2028,"event":{"tested":{"seeds":50,"sprouted":50}}},{"year":2036,"event":{"tested":{"seeds":50,"sprouted":32}}},{"year":2041,"event":{"sown":{"seeds":267,"sprouted":114}}},{"year":2041,"event":{"retired":724}},{"year":2041,"event":{"stored":[1046,"harvest"]}},{"year":2045,"event":{"thawed":11}},{"year":2046,"event":{"tested":{"seeds":50,"sprouted":9}}},{"year":2047,"event":{"sown":{"seeds":320,"sprouted":26}}}],"orders":[]},{"id":169,"seeds":1002,"ledger":[{"year":2029,"event":{"stored":[969,"collection"]}},{"year":2035,"event":{"tested":{"seeds":50,"sprouted":38}}},{"year":2037,"event":{"tested":{"seeds":50,"sprouted":33}}},{"year":2039,"event":{"sown":{"seeds":196,"sprouted":125}}},{"year":2039,"event":{"retired":673}},{"year":2039,"event":{"stored":[1052,"harvest"]}},{"year":2045,"event":{"tested":{"seeds":50,"sprouted":28}}},{"year":2045,"event":{"thawed":11}}],"orders":[]},{"id":170,"seeds":1094,"ledger":[{"year":2020,"event":{"stored":[1244,"collection"]}},{"year":2030,"event":{"tested":{"seeds":50,"sprouted":45}}},{"year":2039,"event":{"tested":{"seeds":50,"sprouted":40}}},{"year":2045,"event":{"thawed":11}},{"year":2046,"event":{"tested":{"seeds":50,"sprouted":23}}}],"orders":[]},{"id":171,"seeds":717,"ledger":[{"year":2020,"event":{"stored":[323,"collection"]}},{"year":2032,"event":{"sown":{"seeds":320,"sprouted":274}}},{"year":2032,"event":{"retired":3}},{"year":2032,"event":{"stored":[1175,"harvest"]}},{"year":2038,"event":{"tested":{"seeds":50,"sprouted":43}}},{"year":2042,"event":{"tested":{"seeds":50,"sprouted":40}}},{"year":2045,"event":{"thawed":11}},{"year":2046,"event":{"sown":{"seeds":320,"sprouted":51}}},{"year":2046,"event":{"retired":755}},{"year":2046,"event":{"stored":[767,"harvest"]}},{"year":2052,"event":{"tested":{"seeds":50,"sprouted":43}}}],"orders":[]},{"id":172,"seeds":851,"ledger":[{"year":2024,"event":{"stored":[694,"collection"]}},{"year":2031,"event":{"tested":{"seeds":50,"sprouted":45}}},{"year":2036,"event":{"tested":{"seeds":50,"sprouted":39}}},{"year":2041,"event":{"tested":{"seeds":50,"sprouted":30}}},{"year":2052,"event":{"sown":{"seeds":320,"sprouted":88}}},{"year":2052,"event":{"retired":224}},{"year":2052,"event":{"stored":[851,"harvest"]}}],"orders":[]},{"id":173,"seeds":320,"ledger":[{"year":2026,"event":{"stored":[1228,"collection"]}},{"year":2032,"event":{"tested":{"seeds":50,"sprouted":45}}},{"year":2035,"event":{"shipped":[150,"farmers"]}},{"year":2037,"event":{"tested":{"seeds":50,"sprouted":27}}},{"year":2039,"event":{"sown":{"seeds":223,"sprouted":119}}},{"year":2039,"event":{"retired":755}},{"year":2039,"event":{"stored":[1206,"harvest"]}},{"year":2042,"event":{"shipped":[120,"university"]}},{"year":2045,"event":{"tested":{"seeds":50,"sprouted":42}}},{"year":2045,"event":{"thawed":11}},{"year":2046,"event":{"sown":{"seeds":320,"sprouted":36}}},{"year":2046,"event":{"retired":716}},{"year":2046,"event":{"stored":[320,{"grower":"farmers"}]}}],"orders":[]},{"id":174,"seeds":1020,"ledger":[{"year":2028,"event":{"stored":[1091,"collection"]}},{"year":2034,"event":{"tested":{"seeds":50,"sprouted":44}}},{"year":2038,"event":{"tested":{"seeds":50,"sprouted":35}}},{"year":2043,"event":{"tested":{"seeds":50,"sprouted":22}}},{"year":2047,"event":{"sown":{"seeds":320,"sprouted":82}}},{"year":2047,"event":{"retired":621}},{"year":2047,"event":{"stored":[1070,"harvest"]}},{"year":2053,"event":{"tested":{"seeds":50,"sprouted":47}}}],"orders":[]},{"id":175,"seeds":821,"ledger":[{"year":2020,"event":{"stored":[1126,"collection"]}},{"year":2025,"event":{"tested":{"seeds":50,"sprouted":48}}},{"year":2034,"event":{"tested":{"seeds":50,"sprouted":33}}},{"year":2039,"event":{"tested":{"seeds":50,"sprouted":19}}},{"year":2041,"event":{"sown":{"seeds":320,"sprouted":107}}},{"year":2041,"event":{"retired":656}},{"year":2041,"event":{"stored":[1192,"harvest"]}},{"year":2045,"event":{"thawed":11}},{"year":2046,"event":{"tested":{"seeds":50,"sprouted":24}}},{"year":2053,"event":{"sown":{"seeds":320,"sprouted":64}}},{"year":2053,"event":{"retired":822}},{"year":2053,"event":{"stored":[821,"harvest"]}}],"orders":[]},{"id":176,"seeds":815,"ledger":[{"year":2016,"event":{"stored":[1075,"collection"]}},{"year":2030,"event":{"tested":{"seeds":50,"sprouted":30}}},{"year":2035,"event":{"sown":{"seeds":320,"sprouted":163}}},{"year":2035,"event":{"retired":705}},{"year":2035,"event":{"stored":[886,"harvest"]}},{"year":2041,"event":{"tested":{"seeds":50,"sprouted":41}}},{"year":2044,"event":{"tested":{"seeds":50,"sprouted":28}}},{"year":2048,"event":{"sown":{"seeds":320,"sprouted":65}}},{"year":2048,"event":{"retired":466}},{"year":2048,"event":{"stored":[865,"harvest"]}},{"year":2054,"event":{"tested":{"seeds":50,"sprouted":36}}}],"orders":[]},{"id":177,"seeds":579,"ledger":[{"year":2026,"event":{"stored":[460,"collection"]}},{"year":2029,"event":{"tested":{"seeds":50,"sprouted":38}}},{"year":2030,"event":{"tested":{"seeds":50,"sprouted":36}}},{"year":2031,"event":{"sown":{"seeds":164,"sprouted":91}}},{"year":2031,"event":{"retired":196}},{"year":2031,"event":{"stored":[729,"harvest"]}},{"year":2037,"event":{"tested":{"seeds":50,"sprouted":43}}},{"year":2041,"event":{"tested":{"seeds":50,"sprouted":39}}},{"year":2045,"event":{"tested":{"seeds":50,"sprouted":30}}},{"year":2045,"event":{"thawed":11}}],"orders":[]},{"id":178,"seeds":631,"ledger":[{"year":2022,"event":{"stored":[553,"collection"]}},{"year":2029,"event":{"tested":{"seeds":50,"sprouted":44}}},{"year":2034,"event":{"tested":{"seeds":50,"sprouted":40}}},{"year":2039,"event":{"tested":{"seeds":50,"sprouted":25}}},{"year":2043,"event":{"shipped":[50,"chef"]}},{"year":2048,"event":{"sown":{"seeds":320,"sprouted":67}}},{"year":2048,"event":{"retired":33}},{"year":2048,"event":{"stored":[681,"harvest"]}},{"year":2054,"event":{"tested":{"seeds":50,"sprouted":42}}}],"orders":[]},{"id":179,"seeds":712,"ledger":[{"year":2029,"event":{"stored":[1161,"collection"]}},{"year":2035,"event":{"tested":{"seeds":50,"sprouted":44}}},{"year":2039,"event":{"tested":{"seeds":50,"sprouted":31}}},{"year":2043,"event":{"sown":{"seeds":267,"sprouted":86}}},{"year":2043,"event":{"retired":794}},{"year":2043,"event":{"stored":[812,"harvest"]}},{"year":2045,"event":{"thawed":11}},{"year":2046,"event":{"tested":{"seeds":50,"sprouted":34}}},{"year":2051,"event":{"tested":{"seeds":50,"sprouted":17}}}],"orders":[]},{"id":180,"seeds":385,"ledger":[{"year":2008,"event":{"stored":[585,"collection"]}},{"year":2042,"event":{"tested":{"seeds":50,"sprouted":14}}},{"year":2044,"event":{"sown":{"seeds":160,"sprouted":55}}},{"year":2044,"event":{"retired":375}},{"year":2044,"event":{"stored":[505,"harvest"]}},{"year":2047,"event":{"shipped":[120,"university"]}}],"orders":[]},{"id":181,"seeds":327,"ledger":[{"year":2008,"event":{"stored":[622,"collection"]}},{"year":2042,"event":{"tested":{"seeds":50,"sprouted":10}}},{"year":2043,"event":{"sown":{"seeds":160,"sprouted":20}}},{"year":2043,"event":{"ruined":"hail"}},{"year":2044,"event":{"sown":{"seeds":160,"sprouted":37}}},{"year":2044,"event":{"retired":252}},{"year":2044,"event":{"stored":[327,"harvest"]}}],"orders":[]},{"id":182,"seeds":373,"ledger":[{"year":2013,"event":{"stored":[473,"collection"]}},{"year":2045,"event":{"shipped":[50,"chef"]}},{"year":2045,"event":{"tested":{"seeds":50,"sprouted":38}}}],"orders":[]},{"id":183,"seeds":296,"ledger":[{"year":2017,"event":{"stored":[396,"collection"]}},{"year":2047,"event":{"shipped":[50,"chef"]}},{"year":2051,"event":{"tested":{"seeds":50,"sprouted":31}}}],"orders":[]},{"id":184,"seeds":307,"ledger":[{"year":2012,"event":{"stored":[457,"collection"]}},{"year":2024,"event":{"tested":{"seeds":50,"sprouted":43}}},{"year":2042,"event":{"tested":{"seeds":50,"sprouted":36}}},{"year":2053,"event":{"tested":{"seeds":50,"sprouted":30}}}],"orders":[]},{"id":185,"seeds":327,"ledger":[{"year":2012,"event":{"stored":[377,"collection"]}},{"year":2044,"event":{"tested":{"seeds":50,"sprouted":30}}}],"orders":[]},{"id":186,"seeds":194,"ledger":[{"year":1991,"event":{"stored":[211,"collection"]}},{"year":2018,"event":{"tested":{"seeds":50,"sprouted":35}}},{"year":2042,"event":{"sown":{"seeds":160,"sprouted":28}}},{"year":2042,"event":{"retired":1}},{"year":2042,"event":{"stored":[224,"harvest"]}},{"year":2043,"event":{"shipped":[30,"school"]}}],"orders":[]},{"id":187,"seeds":324,"ledger":[{"year":2017,"event":{"stored":[374,"collection"]}},{"year":2051,"event":{"tested":{"seeds":50,"sprouted":19}}}],"orders":[]},{"id":188,"seeds":40,"ledger":[{"year":2016,"event":{"stored":[300,"collection"]}},{"year":2026,"event":{"tested":{"seeds":50,"sprouted":46}}},{"year":2052,"event":{"tested":{"seeds":50,"sprouted":10}}},{"year":2054,"event":{"sown":{"seeds":160,"sprouted":19}}}],"orders":[]},{"id":189,"seeds":479,"ledger":[{"year":2001,"event":{"stored":[579,"collection"]}},{"year":2036,"event":{"tested":{"seeds":50,"sprouted":33}}},{"year":2051,"event":{"tested":{"seeds":50,"sprouted":22}}}],"orders":[]},{"id":190,"seeds":432,"ledger":[{"year":2006,"event":{"stored":[473,"collection"]}},{"year":2023,"event":{"tested":{"seeds":50,"sprouted":39}}},{"year":2035,"event":{"tested":{"seeds":50,"sprouted":25}}},{"year":2048,"event":{"sown":{"seeds":160,"sprouted":30}}},{"year":2048,"event":{"retired":213}},{"year":2048,"event":{"stored":[432,"harvest"]}}],"orders":[]},{"id":191,"seeds":429,"ledger":[{"year":2011,"event":{"stored":[529,"collection"]}},{"year":2036,"event":{"shipped":[50,"chef"]}},{"year":2043,"event":{"tested":{"seeds":50,"sprouted":41}}}],"orders":[]},{"id":192,"seeds":163,"ledger":[{"year":2001,"event":{"stored":[403,"collection"]}},{"year":2031,"event":{"shipped":[200,"breeder"]}},{"year":2036,"event":{"tested":{"seeds":20,"sprouted":14}}},{"year":2052,"event":{"tested":{"seeds":20,"sprouted":14}}}],"orders":[]},{"id":193,"seeds":178,"ledger":[{"year":1977,"event":{"stored":[348,"collection"]}},{"year":2021,"event":{"tested":{"seeds":50,"sprouted":34}}},{"year":2039,"event":{"shipped":[120,"university"]}}],"orders":[]},{"id":194,"seeds":459,"ledger":[{"year":1982,"event":{"stored":[283,"collection"]}},{"year":2030,"event":{"tested":{"seeds":50,"sprouted":8}}},{"year":2031,"event":{"sown":{"seeds":160,"sprouted":39}}},{"year":2031,"event":{"retired":73}},{"year":2031,"event":{"stored":[489,"harvest"]}},{"year":2040,"event":{"shipped":[30,"school"]}}],"orders":[{"purpose":"testing","seeds":50,"author":"console"}]},{"id":195,"seeds":960,"ledger":[{"year":2018,"event":{"stored":[1276,"collection"]}},{"year":2022,"event":{"tested":{"seeds":50,"sprouted":44}}},{"year":2032,"event":{"tested":{"seeds":50,"sprouted":28}}},{"year":2033,"event":{"shipped":[30,"school"]}},{"year":2037,"event":{"sown":{"seeds":320,"sprouted":129}}},{"year":2037,"event":{"retired":826}},{"year":2037,"event":{"stored":[1060,"harvest"]}},{"year":2050,"event":{"tested":{"seeds":50,"sprouted":36}}},{"year":2054,"event":{"tested":{"seeds":50,"sprouted":15}}}],"orders":[]},{"id":196,"seeds":909,"ledger":[{"year":2017,"event":{"stored":[1171,"collection"]}},{"year":2034,"event":{"tested":{"seeds":50,"sprouted":16}}},{"year":2035,"event":{"sown":{"seeds":320,"sprouted":96}}},{"year":2035,"event":{"retired":801}},{"year":2035,"event":{"stored":[1148,"harvest"]}},{"year":2048,"event":{"tested":{"seeds":50,"sprouted":13}}},{"year":2049,"event":{"sown":{"seeds":320,"sprouted":92}}},{"year":2049,"event":{"retired":778}},{"year":2049,"event":{"stored":[909,"harvest"]}}],"orders":[]},{"id":197,"seeds":419,"ledger":[{"year":2013,"event":{"stored":[892,"collection"]}},{"year":2030,"event":{"shipped":[200,"breeder"]}},{"year":2032,"event":{"tested":{"seeds":50,"sprouted":21}}},{"year":2036,"event":{"sown":{"seeds":320,"sprouted":43}}},{"year":2036,"event":{"retired":322}},{"year":2036,"event":{"stored":[469,"harvest"]}},{"year":2049,"event":{"tested":{"seeds":50,"sprouted":45}}}],"orders":[]},{"id":198,"seeds":400,"ledger":[{"year":2022,"event":{"stored":[1276,"collection"]}},{"year":2024,"event":{"tested":{"seeds":50,"sprouted":48}}},{"year":2039,"event":{"tested":{"seeds":50,"sprouted":28}}},{"year":2047,"event":{"sown":{"seeds":320,"sprouted":50}}},{"year":2047,"event":{"retired":856}},{"year":2047,"event":{"stored":[400,"harvest"]}}],"orders":[]},{"id":199,"seeds":594,"ledger":[{"year":2004,"event":{"stored":[329,"collection"]}},{"year":2035,"event":{"sown":{"seeds":320,"sprouted":155}}},{"year":2035,"event":{"retired":9}},{"year":2035,"event":{"stored":[644,"harvest"]}},{"year":2048,"event":{"tested":{"seeds":50,"sprouted":47}}}],"orders":[]},{"id":200,"seeds":366,"ledger":[{"year":2020,"event":{"stored":[1030,"collection"]}},{"year":2035,"event":{"shipped":[50,"chef"]}},{"year":2035,"event":{"tested":{"seeds":50,"sprouted":31}}},{"year":2042,"event":{"tested":{"seeds":50,"sprouted":14}}},{"year":2043,"event":{"sown":{"seeds":320,"sprouted":48}}},{"year":2043,"event":{"retired":560}},{"year":2043,"event":{"stored":[416,"harvest"]}},{"year":2054,"event":{"tested":{"seeds":50,"sprouted":35}}}],"orders":[]},{"id":201,"seeds":882,"ledger":[{"year":2008,"event":{"stored":[982,"collection"]}},{"year":2025,"event":{"tested":{"seeds":50,"sprouted":47}}},{"year":2054,"event":{"tested":{"seeds":50,"sprouted":18}}}],"orders":[]},{"id":202,"seeds":607,"ledger":[{"year":2017,"event":{"stored":[774,"collection"]}},{"year":2020,"event":{"tested":{"seeds":50,"sprouted":48}}},{"year":2035,"event":{"tested":{"seeds":50,"sprouted":28}}},{"year":2041,"event":{"shipped":[30,"school"]}},{"year":2043,"event":{"sown":{"seeds":320,"sprouted":54}}},{"year":2043,"event":{"retired":324}},{"year":2043,"event":{"stored":[657,"harvest"]}},{"year":2054,"event":{"tested":{"seeds":50,"sprouted":43}}}],"orders":[]},{"id":203,"seeds":677,"ledger":[{"year":2024,"event":{"stored":[777,"collection"]}},{"year":2039,"event":{"tested":{"seeds":50,"sprouted":33}}},{"year":2044,"event":{"tested":{"seeds":50,"sprouted":31}}}],"orders":[]},{"id":204,"seeds":460,"ledger":[{"year":2012,"event":{"stored":[956,"collection"]}},{"year":2032,"event":{"shipped":[200,"breeder"]}},{"year":2032,"event":{"tested":{"seeds":50,"sprouted":13}}},{"year":2033,"event":{"sown":{"seeds":320,"sprouted":87}}},{"year":2033,"event":{"ruined":"drought"}},{"year":2034,"event":{"sown":{"seeds":320,"sprouted":62}}},{"year":2034,"event":{"retired":66}},{"year":2034,"event":{"stored":[660,"harvest"]}},{"year":2037,"event":{"shipped":[150,"farmers"]}},{"year":2045,"event":{"tested":{"seeds":50,"sprouted":46}}}],"orders":[{"purpose":"testing","seeds":50,"author":"console"}]},{"id":205,"seeds":675,"ledger":[{"year":2016,"event":{"stored":[825,"collection"]}},{"year":2026,"event":{"tested":{"seeds":50,"sprouted":43}}},{"year":2035,"event":{"tested":{"seeds":50,"sprouted":35}}},{"year":2043,"event":{"tested":{"seeds":50,"sprouted":27}}}],"orders":[]},{"id":206,"seeds":930,"ledger":[{"year":2025,"event":{"stored":[828,"collection"]}},{"year":2026,"event":{"tested":{"seeds":50,"sprouted":49}}},{"year":2040,"event":{"tested":{"seeds":50,"sprouted":18}}},{"year":2041,"event":{"sown":{"seeds":320,"sprouted":89}}},{"year":2041,"event":{"ruined":"voles"}},{"year":2042,"event":{"sown":{"seeds":320,"sprouted":69}}},{"year":2042,"event":{"retired":88}},{"year":2042,"event":{"stored":[980,"harvest"]}},{"year":2053,"event":{"tested":{"seeds":50,"sprouted":43}}}],"orders":[]},{"id":207,"seeds":1098,"ledger":[{"year":2019,"event":{"stored":[524,"collection"]}},{"year":2020,"event":{"tested":{"seeds":50,"sprouted":46}}},{"year":2034,"event":{"tested":{"seeds":50,"sprouted":19}}},{"year":2036,"event":{"sown":{"seeds":320,"sprouted":96}}},{"year":2036,"event":{"retired":104}},{"year":2036,"event":{"stored":[1148,"harvest"]}},{"year":2049,"event":{"tested":{"seeds":50,"sprouted":44}}}],"orders":[]},{"id":208,"seeds":940,"ledger":[{"year":2027,"event":{"stored":[598,"collection"]}},{"year":2033,"event":{"shipped":[150,"farmers"]}},{"year":2041,"event":{"tested":{"seeds":50,"sprouted":21}}},{"year":2042,"event":{"sown":{"seeds":276,"sprouted":82}}},{"year":2042,"event":{"retired":122}},{"year":2042,"event":{"stored":[990,"harvest"]}},{"year":2053,"event":{"tested":{"seeds":50,"sprouted":46}}}],"orders":[]},{"id":209,"seeds":1122,"ledger":[{"year":2028,"event":{"stored":[1222,"collection"]}},{"year":2042,"event":{"tested":{"seeds":50,"sprouted":44}}},{"year":2054,"event":{"tested":{"seeds":50,"sprouted":34}}}],"orders":[]},{"id":210,"seeds":828,"ledger":[{"year":2013,"event":{"stored":[1225,"collection"]}},{"year":2032,"event":{"tested":{"seeds":50,"sprouted":11}}},{"year":2033,"event":{"sown":{"seeds":320,"sprouted":69}}},{"year":2033,"event":{"retired":855}},{"year":2033,"event":{"stored":[928,"harvest"]}},{"year":2044,"event":{"tested":{"seeds":50,"sprouted":45}}},{"year":2054,"event":{"tested":{"seeds":50,"sprouted":37}}}],"orders":[]},{"id":211,"seeds":1205,"ledger":[{"year":2027,"event":{"stored":[1040,"collection"]}},{"year":2027,"event":{"tested":{"seeds":50,"sprouted":47}}},{"year":2041,"event":{"tested":{"seeds":50,"sprouted":31}}},{"year":2051,"event":{"sown":{"seeds":320,"sprouted":86}}},{"year":2051,"event":{"retired":620}},{"year":2051,"event":{"stored":[1205,"harvest"]}}],"orders":[]},{"id":212,"seeds":278,"ledger":[{"year":2004,"event":{"stored":[406,"collection"]}},{"year":2028,"event":{"tested":{"seeds":50,"sprouted":24}}},{"year":2037,"event":{"sown":{"seeds":320,"sprouted":89}}},{"year":2037,"event":{"retired":36}},{"year":2037,"event":{"stored":[648,"harvest"]}},{"year":2050,"event":{"tested":{"seeds":50,"sprouted":20}}},{"year":2054,"event":{"sown":{"seeds":320,"sprouted":33}}}],"orders":[]},{"id":213,"seeds":327,"ledger":[{"year":2027,"event":{"stored":[377,"collection"]}},{"year":2028,"event":{"tested":{"seeds":50,"sprouted":49}}}],"orders":[]},{"id":214,"seeds":380,"ledger":[{"year":1996,"event":{"stored":[787,"collection"]}},{"year":2025,"event":{"tested":{"seeds":50,"sprouted":27}}},{"year":2037,"event":{"sown":{"seeds":320,"sprouted":59}}},{"year":2037,"event":{"retired":417}},{"year":2037,"event":{"stored":[630,"harvest"]}},{"year":2042,"event":{"shipped":[200,"breeder"]}},{"year":2050,"event":{"tested":{"seeds":50,"sprouted":42}}}],"orders":[]},{"id":215,"seeds":1150,"ledger":[{"year":2015,"event":{"stored":[742,"collection"]}},{"year":2033,"event":{"tested":{"seeds":50,"sprouted":25}}},{"year":2038,"event":{"sown":{"seeds":320,"sprouted":98}}},{"year":2038,"event":{"retired":372}},{"year":2038,"event":{"stored":[1200,"harvest"]}},{"year":2051,"event":{"tested":{"seeds":50,"sprouted":43}}}],"orders":[]},{"id":216,"seeds":886,"ledger":[{"year":2012,"event":{"stored":[1107,"collection"]}},{"year":2032,"event":{"tested":{"seeds":50,"sprouted":13}}},{"year":2034,"event":{"shipped":[120,"university"]}},{"year":2034,"event":{"sown":{"seeds":320,"sprouted":69}}},{"year":2034,"event":{"retired":617}},{"year":2034,"event":{"stored":[1046,"harvest"]}},{"year":2045,"event":{"tested":{"seeds":50,"sprouted":48}}},{"year":2047,"event":{"shipped":[60,"savers"]}},{"year":2052,"event":{"shipped":[50,"chef"]}}],"orders":[]},{"id":217,"seeds":535,"ledger":[{"year":2017,"event":{"stored":[681,"collection"]}},{"year":2034,"event":{"tested":{"seeds":50,"sprouted":18}}},{"year":2036,"event":{"sown":{"seeds":320,"sprouted":70}}},{"year":2036,"event":{"retired":311}},{"year":2036,"event":{"stored":[585,"harvest"]}},{"year":2049,"event":{"tested":{"seeds":50,"sprouted":26}}}],"orders":[{"purpose":{"shipping":"breeder"},"seeds":200,"author":"console"}]},{"id":218,"seeds":506,"ledger":[{"year":2029,"event":{"stored":[656,"collection"]}},{"year":2029,"event":{"tested":{"seeds":50,"sprouted":50}}},{"year":2043,"event":{"tested":{"seeds":50,"sprouted":42}}},{"year":2052,"event":{"tested":{"seeds":50,"sprouted":23}}}],"orders":[]},{"id":219,"seeds":865,"ledger":[{"year":2029,"event":{"stored":[1075,"collection"]}},{"year":2029,"event":{"tested":{"seeds":50,"sprouted":47}}},{"year":2039,"event":{"shipped":[60,"savers"]}},{"year":2043,"event":{"tested":{"seeds":50,"sprouted":41}}},{"year":2051,"event":{"tested":{"seeds":50,"sprouted":24}}}],"orders":[]},{"id":220,"seeds":780,"ledger":[{"year":2014,"event":{"stored":[880,"collection"]}},{"year":2033,"event":{"tested":{"seeds":50,"sprouted":44}}},{"year":2053,"event":{"tested":{"seeds":50,"sprouted":20}}}],"orders":[]},{"id":221,"seeds":436,"ledger":[{"year":2025,"event":{"stored":[736,"collection"]}},{"year":2040,"event":{"tested":{"seeds":50,"sprouted":41}}},{"year":2046,"event":{"shipped":[200,"breeder"]}},{"year":2050,"event":{"tested":{"seeds":50,"sprouted":30}}}],"orders":[]},{"id":222,"seeds":336,"ledger":[{"year":2021,"event":{"stored":[336,"collection"]}}],"orders":[]},{"id":223,"seeds":719,"ledger":[{"year":2025,"event":{"stored":[1078,"collection"]}},{"year":2040,"event":{"tested":{"seeds":50,"sprouted":29}}},{"year":2048,"event":{"sown":{"seeds":320,"sprouted":62}}},{"year":2048,"event":{"retired":708}},{"year":2048,"event":{"stored":[719,"harvest"]}}],"orders":[]},{"id":224,"seeds":413,"ledger":[{"year":2027,"event":{"stored":[563,"collection"]}},{"year":2027,"event":{"tested":{"seeds":50,"sprouted":50}}},{"year":2041,"event":{"tested":{"seeds":50,"sprouted":44}}},{"year":2053,"event":{"tested":{"seeds":50,"sprouted":28}}}],"orders":[]},{"id":225,"seeds":1134,"ledger":[{"year":2012,"event":{"stored":[1104,"collection"]}},{"year":2030,"event":{"tested":{"seeds":50,"sprouted":15}}},{"year":2031,"event":{"sown":{"seeds":320,"sprouted":85}}},{"year":2031,"event":{"retired":734}},{"year":2031,"event":{"stored":[1194,"harvest"]}},{"year":2039,"event":{"tested":{"seeds":50,"sprouted":34}}},{"year":2042,"event":{"sown":{"seeds":217,"sprouted":112}}},{"year":2042,"event":{"retired":927}},{"year":2042,"event":{"stored":[1184,"harvest"]}},{"year":2050,"event":{"tested":{"seeds":50,"sprouted":46}}}],"orders":[]},{"id":226,"seeds":590,"ledger":[{"year":2022,"event":{"stored":[1059,"collection"]}},{"year":2033,"event":{"tested":{"seeds":50,"sprouted":7}}},{"year":2034,"event":{"sown":{"seeds":320,"sprouted":64}}},{"year":2034,"event":{"retired":689}},{"year":2034,"event":{"stored":[740,"harvest"]}},{"year":2042,"event":{"tested":{"seeds":50,"sprouted":40}}},{"year":2046,"event":{"tested":{"seeds":50,"sprouted":38}}},{"year":2052,"event":{"tested":{"seeds":50,"sprouted":28}}}],"orders":[]},{"id":227,"seeds":800,"ledger":[{"year":2027,"event":{"stored":[841,"collection"]}},{"year":2027,"event":{"tested":{"seeds":50,"sprouted":50}}},{"year":2035,"event":{"tested":{"seeds":50,"sprouted":44}}},{"year":2041,"event":{"tested":{"seeds":50,"sprouted":37}}},{"year":2047,"event":{"tested":{"seeds":50,"sprouted":15}}},{"year":2052,"event":{"sown":{"seeds":320,"sprouted":63}}},{"year":2052,"event":{"retired":321}},{"year":2052,"event":{"stored":[800,"harvest"]}}],"orders":[]},{"id":228,"seeds":877,"ledger":[{"year":2028,"event":{"stored":[691,"collection"]}},{"year":2029,"event":{"tested":{"seeds":50,"sprouted":47}}},{"year":2036,"event":{"tested":{"seeds":50,"sprouted":35}}},{"year":2039,"event":{"tested":{"seeds":50,"sprouted":43}}},{"year":2044,"event":{"tested":{"seeds":50,"sprouted":27}}},{"year":2052,"event":{"sown":{"seeds":320,"sprouted":55}}},{"year":2052,"event":{"retired":171}},{"year":2052,"event":{"stored":[877,"harvest"]}}],"orders":[]},{"id":229,"seeds":711,"ledger":[{"year":2027,"event":{"stored":[1155,"collection"]}},{"year":2029,"event":{"tested":{"seeds":50,"sprouted":42}}},{"year":2032,"event":{"tested":{"seeds":50,"sprouted":31}}},{"year":2033,"event":{"sown":{"seeds":196,"sprouted":114}}},{"year":2033,"event":{"retired":859}},{"year":2033,"event":{"stored":[771,"harvest"]}},{"year":2041,"event":{"tested":{"seeds":50,"sprouted":36}}},{"year":2044,"event":{"tested":{"seeds":50,"sprouted":14}}},{"year":2045,"event":{"sown":{"seeds":320,"sprouted":101}}},{"year":2045,"event":{"retired":351}},{"year":2045,"event":{"stored":[761,"harvest"]}},{"year":2053,"event":{"tested":{"seeds":50,"sprouted":46}}}],"orders":[]},{"id":230,"seeds":613,"ledger":[{"year":2019,"event":{"stored":[713,"collection"]}},{"year":2031,"event":{"tested":{"seeds":50,"sprouted":46}}},{"year":2045,"event":{"tested":{"seeds":50,"sprouted":29}}}],"orders":[]},{"id":231,"seeds":666,"ledger":[{"year":2025,"event":{"stored":[934,"collection"]}},{"year":2032,"event":{"shipped":[60,"savers"]}},{"year":2034,"event":{"tested":{"seeds":50,"sprouted":37}}},{"year":2037,"event":{"tested":{"seeds":50,"sprouted":26}}},{"year":2039,"event":{"sown":{"seeds":236,"sprouted":94}}},{"year":2039,"event":{"retired":538}},{"year":2039,"event":{"stored":[716,"harvest"]}},{"year":2047,"event":{"tested":{"seeds":50,"sprouted":48}}}],"orders":[]},{"id":232,"seeds":800,"ledger":[{"year":2023,"event":{"stored":[1148,"collection"]}},{"year":2025,"event":{"tested":{"seeds":50,"sprouted":46}}},{"year":2033,"event":{"tested":{"seeds":50,"sprouted":35}}},{"year":2036,"event":{"tested":{"seeds":50,"sprouted":12}}},{"year":2037,"event":{"sown":{"seeds":320,"sprouted":93}}},{"year":2037,"event":{"retired":678}},{"year":2037,"event":{"stored":[900,"harvest"]}},{"year":2045,"event":{"tested":{"seeds":50,"sprouted":45}}},{"year":2051,"event":{"tested":{"seeds":50,"sprouted":42}}}],"orders":[]},{"id":233,"seeds":997,"ledger":[{"year":2029,"event":{"stored":[700,"collection"]}},{"year":2029,"event":{"tested":{"seeds":50,"sprouted":46}}},{"year":2037,"event":{"tested":{"seeds":50,"sprouted":20}}},{"year":2038,"event":{"sown":{"seeds":320,"sprouted":73}}},{"year":2038,"event":{"retired":280}},{"year":2038,"event":{"stored":[1097,"harvest"]}},{"year":2046,"event":{"tested":{"seeds":50,"sprouted":44}}},{"year":2052,"event":{"tested":{"seeds":50,"sprouted":43}}}],"orders":[]},{"id":234,"seeds":746,"ledger":[{"year":2006,"event":{"stored":[480,"collection"]}},{"year":2025,"event":{"tested":{"seeds":50,"sprouted":31}}},{"year":2035,"event":{"sown":{"seeds":320,"sprouted":106}}},{"year":2035,"event":{"retired":110}},{"year":2035,"event":{"stored":[1216,"harvest"]}},{"year":2043,"event":{"tested":{"seeds":50,"sprouted":39}}},{"year":2045,"event":{"shipped":[120,"university"]}},{"year":2046,"event":{"tested":{"seeds":50,"sprouted":21}}},{"year":2049,"event":{"sown":{"seeds":320,"sprouted":87}}},{"year":2049,"event":{"retired":676}},{"year":2049,"event":{"stored":[746,"harvest"]}}],"orders":[]},{"id":235,"seeds":616,"ledger":[{"year":2021,"event":{"stored":[1059,"collection"]}},{"year":2032,"event":{"tested":{"seeds":50,"sprouted":37}}},{"year":2036,"event":{"tested":{"seeds":50,"sprouted":27}}},{"year":2040,"event":{"sown":{"seeds":286,"sprouted":56}}},{"year":2040,"event":{"retired":673}},{"year":2040,"event":{"stored":[716,"harvest"]}},{"year":2048,"event":{"tested":{"seeds":50,"sprouted":40}}},{"year":2052,"event":{"tested":{"seeds":50,"sprouted":30}}}],"orders":[]},{"id":236,"seeds":632,"ledger":[{"year":2029,"event":{"stored":[1100,"collection"]}},{"year":2029,"event":{"tested":{"seeds":50,"sprouted":49}}},{"year":2037,"event":{"tested":{"seeds":50,"sprouted":39}}},{"year":2040,"event":{"tested":{"seeds":50,"sprouted":24}}},{"year":2041,"event":{"sown":{"seeds":206,"sprouted":113}}},{"year":2041,"event":{"ruined":"drought"}},{"year":2044,"event":{"sown":{"seeds":267,"sprouted":97}}},{"year":2044,"event":{"retired":477}},{"year":2044,"event":{"stored":[682,"harvest"]}},{"year":2052,"event":{"tested":{"seeds":50,"sprouted":31}}}],"orders":[{"purpose":"testing","seeds":50,"author":"console"}]},{"id":237,"seeds":336,"ledger":[{"year":2023,"event":{"stored":[406,"collection"]}},{"year":2026,"event":{"tested":{"seeds":50,"sprouted":50}}},{"year":2037,"event":{"tested":{"seeds":20,"sprouted":20}}}],"orders":[]},{"id":238,"seeds":784,"ledger":[{"year":2022,"event":{"stored":[812,"collection"]}},{"year":2033,"event":{"tested":{"seeds":50,"sprouted":34}}},{"year":2037,"event":{"tested":{"seeds":50,"sprouted":26}}},{"year":2040,"event":{"sown":{"seeds":286,"sprouted":100}}},{"year":2040,"event":{"retired":426}},{"year":2040,"event":{"stored":[834,"harvest"]}},{"year":2048,"event":{"tested":{"seeds":50,"sprouted":48}}}],"orders":[]},{"id":239,"seeds":783,"ledger":[{"year":2017,"event":{"stored":[697,"collection"]}},{"year":2019,"event":{"tested":{"seeds":50,"sprouted":49}}},{"year":2032,"event":{"tested":{"seeds":50,"sprouted":32}}},{"year":2038,"event":{"tested":{"seeds":50,"sprouted":27}}},{"year":2045,"event":{"sown":{"seeds":320,"sprouted":61}}},{"year":2045,"event":{"retired":227}},{"year":2045,"event":{"stored":[833,"harvest"]}},{"year":2053,"event":{"tested":{"seeds":50,"sprouted":43}}}],"orders":[]}],"field":{"plots":[{"lot":64,"seeds":160},{"lot":90,"seeds":320},{"lot":112,"seeds":160},{"lot":25,"seeds":160},{"lot":33,"seeds":320},{"lot":133,"seeds":160},{"lot":160,"seeds":320},null,null,null]},"goodwill":42,"requests":[{"lot":132,"from":"school"},{"lot":24,"from":"savers"},{"lot":217,"from":"breeder"}]},"censuses":[{"secure":199,"fading":35,"critical":6,"lost":[]},{"secure":203,"fading":31,"critical":6,"lost":[]},{"secure":208,"fading":29,"critical":3,"lost":[]},{"secure":206,"fading":29,"critical":5,"lost":[]},{"secure":203,"fading":33,"critical":4,"lost":[]},{"secure":201,"fading":38,"critical":1,"lost":[]},{"secure":195,"fading":41,"critical":4,"lost":[]},{"secure":195,"fading":42,"critical":3,"lost":[]},{"secure":194,"fading":45,"critical":1,"lost":[]},{"secure":189,"fading":48,"critical":3,"lost":[]},{"secure":190,"fading":48,"critical":2,"lost":[]},{"secure":185,"fading":51,"critical":4,"lost":[]},{"secure":182,"fading":55,"critical":1,"lost":[69,161]},{"secure":181,"fading":55,"critical":2,"lost":[69,161]},{"secure":178,"fading":58,"critical":2,"lost":[69,161]},{"secure":177,"fading":59,"critical":1,"lost":[3,69,161]},{"secure":169,"fading":57,"critical":10,"lost":[3,69,161,169]},{"secure":173,"fading":53,"critical":10,"lost":[3,69,161,169]},{"secure":173,"fading":52,"critical":8,"lost":[3,69,127,149,161,168,169]},{"secure":167,"fading":52,"critical":11,"lost":[3,29,35,69,127,149,161,168,169,177]},{"secure":162,"fading":53,"critical":15,"lost":[3,29,35,69,127,149,161,168,169,177]},{"secure":163,"fading":49,"critical":17,"lost":[3,29,35,69,77,127,149,161,168,169,177]},{"secure":160,"fading":55,"critical":13,"lost":[3,28,29,35,69,77,127,149,161,168,169,177]},{"secure":160,"fading":55,"critical":13,"lost":[3,28,29,35,69,77,127,149,161,168,169,177]},{"secure":160,"fading":53,"critical":15,"lost":[3,28,29,35,69,77,127,149,161,168,169,177]},{"secure":154,"fading":56,"critical":15,"lost":[3,28,29,35,69,77,127,139,149,161,168,169,177,188,212]}]}