{"luck":{"number":1},"vault":{"year":2030,"lots":[{"id":0,"seeds":409,"ledger":[{"year":1996,"event":{"stored":[409,"collection"]}}],"orders":[],"is_recalled":false},{"id":1,"seeds":553,"ledger":[{"year":2021,"event":{"stored":[553,"collection"]}}],"orders":[],"is_recalled":false},{"id":2,"seeds":377,"ledger":[{"year":2010,"event":{"stored":[377,"collection"]}}],"orders":[],"is_recalled":false},{"id":3,"seeds":323,"ledger":[{"year":2024,"event":{"stored":[323,"collection"]}}],"orders":[],"is_recalled":false},{"id":4,"seeds":352,"ledger":[{"year":2010,"event":{"stored":[352,"collection"]}}],"orders":[],"is_recalled":false},{"id":5,"seeds":247,"ledger":[{"year":1984,"event":{"stored":[297,"collection"]}},{"year":2025,"event":{"tested":{"seeds":50,"sprouted":17}}}],"orders":[],"is_recalled":false},{"id":6,"seeds":494,"ledger":[{"year":1988,"event":{"stored":[494,"collection"]}}],"orders":[{"purpose":"testing","seeds":50,"author":"console"}],"is_recalled":false},{"id":7,"seeds":569,"ledger":[{"year":2029,"event":{"stored":[569,"collection"]}}],"orders":[],"is_recalled":false},{"id":8,"seeds":582,"ledger":[{"year":2010,"event":{"stored":[582,"collection"]}}],"orders":[],"is_recalled":false},{"id":9,"seeds":238,"ledger":[{"year":2002,"event":{"stored":[238,"collection"]}}],"orders":[],"is_recalled":false},{"id":10,"seeds":497,"ledger":[{"year":2025,"event":{"stored":[547,"collection"]}},{"year":2025,"event":{"tested":{"seeds":50,"sprouted":48}}}],"orders":[],"is_recalled":false},{"id":11,"seeds":460,"ledger":[{"year":2005,"event":{"stored":[460,"collection"]}}],"orders":[],"is_recalled":false},{"id":12,"seeds":177,"ledger":[{"year":2027,"event":{"stored":[177,"collection"]}}],"orders":[],"is_recalled":false},{"id":13,"seeds":215,"ledger":[{"year":2021,"event":{"stored":[265,"collection"]}},{"year":2024,"event":{"tested":{"seeds":50,"sprouted":43}}}],"orders":[],"is_recalled":false},{"id":14,"seeds":570,"ledger":[{"year":2003,"event":{"stored":[620,"collection"]}},{"year":2019,"event":{"tested":{"seeds":50,"sprouted":45}}}],"orders":[],"is_recalled":false},{"id":15,"seeds":227,"ledger":[{"year":1986,"event":{"stored":[227,"collection"]}}],"orders":[{"purpose":"testing","seeds":50,"author":"console"}],"is_recalled":false},{"id":16,"seeds":174,"ledger":[{"year":2012,"event":{"stored":[174,"collection"]}}],"orders":[],"is_recalled":false},{"id":17,"seeds":513,"ledger":[{"year":2014,"event":{"stored":[563,"collection"]}},{"year":2023,"event":{"tested":{"seeds":50,"sprouted":46}}}],"orders":[],"is_recalled":false},{"id":18,"seeds":548,"ledger":[{"year":1998,"event":{"stored":[548,"collection"]}}],"orders":[],"is_recalled":false},{"id":19,"seeds":278,"ledger":[{"year":2003,"event":{"stored":[328,"collection"]}},{"year":2027,"event":{"tested":{"seeds":50,"sprouted":41}}}],"orders":[],"is_recalled":false},{"id":20,"seeds":492,"ledger":[{"year":2011,"event":{"stored":[542,"collection"]}},{"year":2025,"event":{"tested":{"seeds":50,"sprouted":33}}}],"orders":[],"is_recalled":false},{"id":21,"seeds":392,"ledger":[{"year":2023,"event":{"stored":[392,"collection"]}}],"orders":[],"is_recalled":false},{"id":22,"seeds":367,"ledger":[{"year":2009,"event":{"stored":[417,"collection"]}},{"year":2028,"event":{"tested":{"seeds":50,"sprouted":39}}}],"orders":[],"is_recalled":false},{"id":23,"seeds":601,"ledger":[{"year":2009,"event":{"stored":[601,"collection"]}}],"orders":[],"is_recalled":false},{"id":24,"seeds":512,"ledger":[{"year":2013,"event":{"stored":[512,"collection"]}}],"orders":[],"is_recalled":false},{"id":25,"seeds":226,"ledger":[{"year":1985,"event":{"stored":[276,"collection"]}},{"year":2028,"event":{"tested":{"seeds":50,"sprouted":30}}}],"orders":[],"is_recalled":false},{"id":26,"seeds":551,"ledger":[{"year":2024,"event":{"stored":[601,"collection"]}},{"year":2024,"event":{"tested":{"seeds":50,"sprouted":48}}}],"orders":[],"is_recalled":false},{"id":27,"seeds":178,"ledger":[{"year":2019,"event":{"stored":[228,"collection"]}},{"year":2025,"event":{"tested":{"seeds":50,"sprouted":45}}}],"orders":[],"is_recalled":false},{"id":28,"seeds":305,"ledger":[{"year":2017,"event":{"stored":[355,"collection"]}},{"year":2018,"event":{"tested":{"seeds":50,"sprouted":46}}}],"orders":[],"is_recalled":false},{"id":29,"seeds":510,"ledger":[{"year":2022,"event":{"stored":[510,"collection"]}}],"orders":[],"is_recalled":false},{"id":30,"seeds":1038,"ledger":[{"year":2009,"event":{"stored":[1088,"collection"]}},{"year":2025,"event":{"tested":{"seeds":50,"sprouted":40}}}],"orders":[],"is_recalled":false},{"id":31,"seeds":753,"ledger":[{"year":1999,"event":{"stored":[803,"collection"]}},{"year":2019,"event":{"tested":{"seeds":50,"sprouted":40}}}],"orders":[],"is_recalled":false},{"id":32,"seeds":529,"ledger":[{"year":2018,"event":{"stored":[579,"collection"]}},{"year":2024,"event":{"tested":{"seeds":50,"sprouted":41}}}],"orders":[],"is_recalled":false},{"id":33,"seeds":1017,"ledger":[{"year":2023,"event":{"stored":[1017,"collection"]}}],"orders":[{"purpose":{"shipping":"university"},"seeds":120,"author":"console"}],"is_recalled":false},{"id":34,"seeds":788,"ledger":[{"year":2018,"event":{"stored":[838,"collection"]}},{"year":2029,"event":{"tested":{"seeds":50,"sprouted":43}}}],"orders":[],"is_recalled":false},{"id":35,"seeds":820,"ledger":[{"year":2024,"event":{"stored":[870,"collection"]}},{"year":2025,"event":{"tested":{"seeds":50,"sprouted":45}}}],"orders":[],"is_recalled":false},{"id":36,"seeds":752,"ledger":[{"year":2010,"event":{"stored":[752,"collection"]}}],"orders":[],"is_recalled":false},{"id":37,"seeds":561,"ledger":[{"year":2010,"event":{"stored":[611,"collection"]}},{"year":2027,"event":{"tested":{"seeds":50,"sprouted":34}}}],"orders":[],"is_recalled":false},{"id":38,"seeds":857,"ledger":[{"year":1999,"event":{"stored":[857,"collection"]}}],"orders":[{"purpose":"testing","seeds":50,"author":"console"}],"is_recalled":false},{"id":39,"seeds":1214,"ledger":[{"year":2011,"event":{"stored":[1264,"collection"]}},{"year":2028,"event":{"tested":{"seeds":50,"sprouted":40}}}],"orders":[],"is_recalled":false},{"id":40,"seeds":791,"ledger":[{"year":2003,"event":{"stored":[841,"collection"]}},{"year":2020,"event":{"tested":{"seeds":50,"sprouted":48}}}],"orders":[],"is_recalled":false},{"id":41,"seeds":1063,"ledger":[{"year":2028,"event":{"stored":[1113,"collection"]}},{"year":2028,"event":{"tested":{"seeds":50,"sprouted":48}}}],"orders":[],"is_recalled":false},{"id":42,"seeds":942,"ledger":[{"year":2029,"event":{"stored":[992,"collection"]}},{"year":2029,"event":{"tested":{"seeds":50,"sprouted":50}}}],"orders":[],"is_recalled":false},{"id":43,"seeds":723,"ledger":[{"year":2019,"event":{"stored":[723,"collection"]}}],"orders":[],"is_recalled":false},{"id":44,"seeds":1089,"ledger":[{"year":2014,"event":{"stored":[1139,"collection"]}},{"year":2022,"event":{"tested":{"seeds":50,"sprouted":35}}}],"orders":[],"is_recalled":false},{"id":45,"seeds":577,"ledger":[{"year":2025,"event":{"stored":[627,"collection"]}},{"year":2026,"event":{"tested":{"seeds":50,"sprouted":49}}}],"orders":[],"is_recalled":false},{"id":46,"seeds":556,"ledger":[{"year":2024,"event":{"stored":[556,"collection"]}}],"orders":[{"purpose":"depositing","seeds":160,"author":"console"}],"is_recalled":false},{"id":47,"seeds":580,"ledger":[{"year":2028,"event":{"stored":[580,"collection"]}}],"orders":[],"is_recalled":false},{"id":48,"seeds":561,"ledger":[{"year":2026,"event":{"stored":[561,"collection"]}}],"orders":[],"is_recalled":false},{"id":49,"seeds":500,"ledger":[{"year":2018,"event":{"stored":[500,"collection"]}}],"orders":[{"purpose":"testing","seeds":50,"author":"console"}],"is_recalled":false},{"id":50,"seeds":486,"ledger":[{"year":2014,"event":{"stored":[536,"collection"]}},{"year":2029,"event":{"tested":{"seeds":50,"sprouted":17}}}],"orders":[],"is_recalled":false},{"id":51,"seeds":174,"ledger":[{"year":2020,"event":{"stored":[174,"collection"]}}],"orders":[],"is_recalled":false},{"id":52,"seeds":364,"ledger":[{"year":2028,"event":{"stored":[364,"collection"]}}],"orders":[],"is_recalled":false},{"id":53,"seeds":268,"ledger":[{"year":2029,"event":{"stored":[268,"collection"]}}],"orders":[],"is_recalled":false},{"id":54,"seeds":470,"ledger":[{"year":2018,"event":{"stored":[520,"collection"]}},{"year":2025,"event":{"tested":{"seeds":50,"sprouted":34}}}],"orders":[],"is_recalled":false},{"id":55,"seeds":168,"ledger":[{"year":2017,"event":{"stored":[168,"collection"]}}],"orders":[],"is_recalled":false},{"id":56,"seeds":362,"ledger":[{"year":2029,"event":{"stored":[412,"collection"]}},{"year":2029,"event":{"tested":{"seeds":50,"sprouted":48}}}],"orders":[],"is_recalled":false},{"id":57,"seeds":428,"ledger":[{"year":2026,"event":{"stored":[478,"collection"]}},{"year":2029,"event":{"tested":{"seeds":50,"sprouted":47}}}],"orders":[],"is_recalled":false},{"id":58,"seeds":556,"ledger":[{"year":2018,"event":{"stored":[606,"collection"]}},{"year":2018,"event":{"tested":{"seeds":50,"sprouted":47}}}],"orders":[{"purpose":"testing","seeds":50,"author":"console"}],"is_recalled":false},{"id":59,"seeds":344,"ledger":[{"year":2022,"event":{"stored":[344,"collection"]}}],"orders":[],"is_recalled":false},{"id":60,"seeds":496,"ledger":[{"year":1992,"event":{"stored":[496,"collection"]}}],"orders":[{"purpose":"testing","seeds":50,"author":"console"}],"is_recalled":false},{"id":61,"seeds":404,"ledger":[{"year":2020,"event":{"stored":[404,"collection"]}}],"orders":[],"is_recalled":false},{"id":62,"seeds":441,"ledger":[{"year":2026,"event":{"stored":[491,"collection"]}},{"year":2029,"event":{"tested":{"seeds":50,"sprouted":46}}}],"orders":[],"is_recalled":false},{"id":63,"seeds":260,"ledger":[{"year":2011,"event":{"stored":[260,"collection"]}}],"orders":[],"is_recalled":false},{"id":64,"seeds":236,"ledger":[{"year":1998,"event":{"stored":[286,"collection"]}},{"year":2027,"event":{"tested":{"seeds":50,"sprouted":22}}}],"orders":[],"is_recalled":false},{"id":65,"seeds":209,"ledger":[{"year":2013,"event":{"stored":[209,"collection"]}}],"orders":[],"is_recalled":false},{"id":66,"seeds":526,"ledger":[{"year":2009,"event":{"stored":[576,"collection"]}},{"year":2024,"event":{"tested":{"seeds":50,"sprouted":45}}}],"orders":[],"is_recalled":false},{"id":67,"seeds":300,"ledger":[{"year":2023,"event":{"stored":[300,"collection"]}}],"orders":[],"is_recalled":false},{"id":68,"seeds":323,"ledger":[{"year":2015,"event":{"stored":[323,"collection"]}}],"orders":[],"is_recalled":false},{"id":69,"seeds":393,"ledger":[{"year":2016,"event":{"stored":[393,"collection"]}}],"orders":[],"is_recalled":false},{"id":70,"seeds":273,"ledger":[{"year":2015,"event":{"stored":[323,"collection"]}},{"year":2025,"event":{"tested":{"seeds":50,"sprouted":44}}}],"orders":[],"is_recalled":false},{"id":71,"seeds":403,"ledger":[{"year":2012,"event":{"stored":[403,"collection"]}}],"orders":[],"is_recalled":false},{"id":72,"seeds":356,"ledger":[{"year":1985,"event":{"stored":[406,"collection"]}},{"year":2020,"event":{"tested":{"seeds":50,"sprouted":38}}}],"orders":[],"is_recalled":false},{"id":73,"seeds":386,"ledger":[{"year":1996,"event":{"stored":[436,"collection"]}},{"year":2023,"event":{"tested":{"seeds":50,"sprouted":46}}}],"orders":[],"is_recalled":false},{"id":74,"seeds":538,"ledger":[{"year":2002,"event":{"stored":[588,"collection"]}},{"year":2024,"event":{"tested":{"seeds":50,"sprouted":35}}}],"orders":[],"is_recalled":false},{"id":75,"seeds":924,"ledger":[{"year":2016,"event":{"stored":[924,"collection"]}}],"orders":[],"is_recalled":false},{"id":76,"seeds":913,"ledger":[{"year":2028,"event":{"stored":[963,"collection"]}},{"year":2029,"event":{"tested":{"seeds":50,"sprouted":46}}}],"orders":[],"is_recalled":false},{"id":77,"seeds":675,"ledger":[{"year":2011,"event":{"stored":[675,"collection"]}}],"orders":[{"purpose":"testing","seeds":50,"author":"console"}],"is_recalled":false},{"id":78,"seeds":1228,"ledger":[{"year":2015,"event":{"stored":[1228,"collection"]}}],"orders":[],"is_recalled":false},{"id":79,"seeds":944,"ledger":[{"year":2016,"event":{"stored":[944,"collection"]}}],"orders":[],"is_recalled":false},{"id":80,"seeds":860,"ledger":[{"year":2029,"event":{"stored":[860,"collection"]}}],"orders":[],"is_recalled":false},{"id":81,"seeds":442,"ledger":[{"year":2029,"event":{"stored":[492,"collection"]}},{"year":2029,"event":{"tested":{"seeds":50,"sprouted":50}}}],"orders":[],"is_recalled":false},{"id":82,"seeds":609,"ledger":[{"year":2018,"event":{"stored":[659,"collection"]}},{"year":2018,"event":{"tested":{"seeds":50,"sprouted":46}}}],"orders":[],"is_recalled":false},{"id":83,"seeds":1105,"ledger":[{"year":2025,"event":{"stored":[1155,"collection"]}},{"year":2026,"event":{"tested":{"seeds":50,"sprouted":50}}}],"orders":[],"is_recalled":false},{"id":84,"seeds":886,"ledger":[{"year":2003,"event":{"stored":[886,"collection"]}}],"orders":[],"is_recalled":false},{"id":85,"seeds":538,"ledger":[{"year":2024,"event":{"stored":[588,"collection"]}},{"year":2027,"event":{"tested":{"seeds":50,"sprouted":46}}}],"orders":[],"is_recalled":false},{"id":86,"seeds":899,"ledger":[{"year":2013,"event":{"stored":[899,"collection"]}}],"orders":[{"purpose":"testing","seeds":50,"author":"console"}],"is_recalled":false},{"id":87,"seeds":823,"ledger":[{"year":2009,"event":{"stored":[873,"collection"]}},{"year":2019,"event":{"tested":{"seeds":50,"sprouted":40}}}],"orders":[{"purpose":"testing","seeds":50,"author":"console"}],"is_recalled":false},{"id":88,"seeds":1043,"ledger":[{"year":2013,"event":{"stored":[1043,"collection"]}}],"orders":[],"is_recalled":false},{"id":89,"seeds":515,"ledger":[{"year":2014,"event":{"stored":[515,"collection"]}}],"orders":[],"is_recalled":false},{"id":90,"seeds":1190,"ledger":[{"year":2012,"event":{"stored":[1190,"collection"]}}],"orders":[],"is_recalled":false},{"id":91,"seeds":417,"ledger":[{"year":2026,"event":{"stored":[467,"collection"]}},{"year":2029,"event":{"tested":{"seeds":50,"sprouted":49}}}],"orders":[],"is_recalled":false},{"id":92,"seeds":752,"ledger":[{"year":2029,"event":{"stored":[752,"collection"]}}],"orders":[],"is_recalled":false},{"id":93,"seeds":526,"ledger":[{"year":2024,"event":{"stored":[576,"collection"]}},{"year":2028,"event":{"tested":{"seeds":50,"sprouted":45}}}],"orders":[],"is_recalled":false},{"id":94,"seeds":931,"ledger":[{"year":2027,"event":{"stored":[931,"collection"]}}],"orders":[],"is_recalled":false},{"id":95,"seeds":727,"ledger":[{"year":2024,"event":{"stored":[777,"collection"]}},{"year":2024,"event":{"tested":{"seeds":50,"sprouted":47}}}],"orders":[],"is_recalled":false},{"id":96,"seeds":935,"ledger":[{"year":2025,"event":{"stored":[985,"collection"]}},{"year":2029,"event":{"tested":{"seeds":50,"sprouted":46}}}],"orders":[],"is_recalled":false},{"id":97,"seeds":1280,"ledger":[{"year":2007,"event":{"stored":[1280,"collection"]}}],"orders":[{"purpose":"testing","seeds":50,"author":"console"}],"is_recalled":false},{"id":98,"seeds":676,"ledger":[{"year":2009,"event":{"stored":[726,"collection"]}},{"year":2026,"event":{"tested":{"seeds":50,"sprouted":42}}}],"orders":[],"is_recalled":false},{"id":99,"seeds":364,"ledger":[{"year":2015,"event":{"stored":[364,"collection"]}}],"orders":[],"is_recalled":false},{"id":100,"seeds":871,"ledger":[{"year":2013,"event":{"stored":[921,"collection"]}},{"year":2027,"event":{"tested":{"seeds":50,"sprouted":39}}}],"orders":[],"is_recalled":false},{"id":101,"seeds":500,"ledger":[{"year":2002,"event":{"stored":[550,"collection"]}},{"year":2022,"event":{"tested":{"seeds":50,"sprouted":33}}}],"orders":[],"is_recalled":false},{"id":102,"seeds":579,"ledger":[{"year":2022,"event":{"stored":[579,"collection"]}}],"orders":[],"is_recalled":false},{"id":103,"seeds":1043,"ledger":[{"year":2015,"event":{"stored":[1043,"collection"]}}],"orders":[],"is_recalled":false},{"id":104,"seeds":1217,"ledger":[{"year":2023,"event":{"stored":[1267,"collection"]}},{"year":2026,"event":{"tested":{"seeds":50,"sprouted":49}}}],"orders":[],"is_recalled":false},{"id":105,"seeds":316,"ledger":[{"year":1992,"event":{"stored":[366,"collection"]}},{"year":2025,"event":{"tested":{"seeds":50,"sprouted":19}}}],"orders":[],"is_recalled":false},{"id":106,"seeds":528,"ledger":[{"year":2003,"event":{"stored":[528,"collection"]}}],"orders":[],"is_recalled":false},{"id":107,"seeds":164,"ledger":[{"year":1996,"event":{"stored":[164,"collection"]}}],"orders":[],"is_recalled":false},{"id":108,"seeds":536,"ledger":[{"year":2018,"event":{"stored":[536,"collection"]}}],"orders":[],"is_recalled":false},{"id":109,"seeds":352,"ledger":[{"year":2029,"event":{"stored":[352,"collection"]}}],"orders":[],"is_recalled":false},{"id":110,"seeds":609,"ledger":[{"year":2003,"event":{"stored":[609,"collection"]}}],"orders":[],"is_recalled":false},{"id":111,"seeds":542,"ledger":[{"year":1996,"event":{"stored":[542,"collection"]}}],"orders":[{"purpose":"testing","seeds":50,"author":"console"}],"is_recalled":false},{"id":112,"seeds":545,"ledger":[{"year":2009,"event":{"stored":[545,"collection"]}}],"orders":[],"is_recalled":false},{"id":113,"seeds":186,"ledger":[{"year":2014,"event":{"stored":[236,"collection"]}},{"year":2024,"event":{"tested":{"seeds":50,"sprouted":44}}}],"orders":[],"is_recalled":false},{"id":114,"seeds":553,"ledger":[{"year":2003,"event":{"stored":[603,"collection"]}},{"year":2026,"event":{"tested":{"seeds":50,"sprouted":36}}}],"orders":[],"is_recalled":false},{"id":115,"seeds":275,"ledger":[{"year":1991,"event":{"stored":[275,"collection"]}}],"orders":[],"is_recalled":false},{"id":116,"seeds":534,"ledger":[{"year":1994,"event":{"stored":[534,"collection"]}}],"orders":[{"purpose":"testing","seeds":50,"author":"console"}],"is_recalled":false},{"id":117,"seeds":404,"ledger":[{"year":2008,"event":{"stored":[454,"collection"]}},{"year":2019,"event":{"tested":{"seeds":50,"sprouted":32}}}],"orders":[],"is_recalled":false},{"id":118,"seeds":489,"ledger":[{"year":2014,"event":{"stored":[489,"collection"]}}],"orders":[],"is_recalled":false},{"id":119,"seeds":298,"ledger":[{"year":2012,"event":{"stored":[348,"collection"]}},{"year":2025,"event":{"tested":{"seeds":50,"sprouted":30}}}],"orders":[],"is_recalled":false},{"id":120,"seeds":558,"ledger":[{"year":1972,"event":{"stored":[608,"collection"]}},{"year":2020,"event":{"tested":{"seeds":50,"sprouted":23}}}],"orders":[],"is_recalled":false},{"id":121,"seeds":422,"ledger":[{"year":2013,"event":{"stored":[472,"collection"]}},{"year":2018,"event":{"tested":{"seeds":50,"sprouted":49}}}],"orders":[],"is_recalled":false},{"id":122,"seeds":633,"ledger":[{"year":2001,"event":{"stored":[633,"collection"]}}],"orders":[],"is_recalled":false},{"id":123,"seeds":195,"ledger":[{"year":1989,"event":{"stored":[195,"collection"]}}],"orders":[],"is_recalled":false},{"id":124,"seeds":224,"ledger":[{"year":2028,"event":{"stored":[224,"collection"]}}],"orders":[],"is_recalled":false},{"id":125,"seeds":499,"ledger":[{"year":1985,"event":{"stored":[499,"collection"]}}],"orders":[],"is_recalled":false},{"id":126,"seeds":568,"ledger":[{"year":1981,"event":{"stored":[568,"collection"]}}],"orders":[],"is_recalled":false},{"id":127,"seeds":354,"ledger":[{"year":2011,"event":{"stored":[404,"collection"]}},{"year":2021,"event":{"tested":{"seeds":50,"sprouted":46}}}],"orders":[],"is_recalled":false},{"id":128,"seeds":257,"ledger":[{"year":2004,"event":{"stored":[307,"collection"]}},{"year":2023,"event":{"tested":{"seeds":50,"sprouted":36}}}],"orders":[],"is_recalled":false},{"id":129,"seeds":210,"ledger":[{"year":2022,"event":{"stored":[260,"collection"]}},{"year":2023,"event":{"tested":{"seeds":50,"sprouted":48}}}],"orders":[],"is_recalled":false},{"id":130,"seeds":185,"ledger":[{"year":1997,"event":{"stored":[185,"collection"]}}],"orders":[],"is_recalled":false},{"id":131,"seeds":622,"ledger":[{"year":1979,"event":{"stored":[622,"collection"]}}],"orders":[],"is_recalled":false},{"id":132,"seeds":169,"ledger":[{"year":1989,"event":{"stored":[219,"collection"]}},{"year":2019,"event":{"tested":{"seeds":50,"sprouted":24}}}],"orders":[],"is_recalled":false},{"id":133,"seeds":358,"ledger":[{"year":2014,"event":{"stored":[408,"collection"]}},{"year":2018,"event":{"tested":{"seeds":50,"sprouted":49}}}],"orders":[],"is_recalled":false},{"id":134,"seeds":383,"ledger":[{"year":2024,"event":{"stored":[433,"collection"]}},{"year":2028,"event":{"tested":{"seeds":50,"sprouted":48}}}],"orders":[],"is_recalled":false},{"id":135,"seeds":484,"ledger":[{"year":2006,"event":{"stored":[534,"collection"]}},{"year":2020,"event":{"tested":{"seeds":50,"sprouted":39}}}],"orders":[],"is_recalled":false},{"id":136,"seeds":692,"ledger":[{"year":2020,"event":{"stored":[742,"collection"]}},{"year":2023,"event":{"tested":{"seeds":50,"sprouted":47}}}],"orders":[],"is_recalled":false},{"id":137,"seeds":1114,"ledger":[{"year":2029,"event":{"stored":[1164,"collection"]}},{"year":2029,"event":{"tested":{"seeds":50,"sprouted":44}}}],"orders":[],"is_recalled":false},{"id":138,"seeds":1146,"ledger":[{"year":2028,"event":{"stored":[1196,"collection"]}},{"year":2028,"event":{"tested":{"seeds":50,"sprouted":49}}}],"orders":[],"is_recalled":false},{"id":139,"seeds":766,"ledger":[{"year":2019,"event":{"stored":[816,"collection"]}},{"year":2025,"event":{"tested":{"seeds":50,"sprouted":43}}}],"orders":[],"is_recalled":false},{"id":140,"seeds":1168,"ledger":[{"year":2015,"event":{"stored":[1168,"collection"]}}],"orders":[],"is_recalled":false},{"id":141,"seeds":889,"ledger":[{"year":2007,"event":{"stored":[889,"collection"]}}],"orders":[],"is_recalled":false},{"id":142,"seeds":934,"ledger":[{"year":2024,"event":{"stored":[934,"collection"]}}],"orders":[],"is_recalled":false},{"id":143,"seeds":871,"ledger":[{"year":2009,"event":{"stored":[921,"collection"]}},{"year":2018,"event":{"tested":{"seeds":50,"sprouted":46}}}],"orders":[],"is_recalled":false},{"id":144,"seeds":884,"ledger":[{"year":2024,"event":{"stored":[934,"collection"]}},{"year":2024,"event":{"tested":{"seeds":50,"sprouted":49}}}],"orders":[],"is_recalled":false},{"id":145,"seeds":545,"ledger":[{"year":1993,"event":{"stored":[595,"collection"]}},{"year":2024,"event":{"tested":{"seeds":50,"sprouted":28}}}],"orders":[],"is_recalled":false},{"id":146,"seeds":707,"ledger":[{"year":1997,"event":{"stored":[707,"collection"]}}],"orders":[{"purpose":"testing","seeds":50,"author":"console"}],"is_recalled":false},{"id":147,"seeds":388,"ledger":[{"year":2028,"event":{"stored":[438,"collection"]}},{"year":2028,"event":{"tested":{"seeds":50,"sprouted":48}}}],"orders":[],"is_recalled":false},{"id":148,"seeds":1180,"ledger":[{"year":2028,"event":{"stored":[1180,"collection"]}}],"orders":[],"is_recalled":false},{"id":149,"seeds":1210,"ledger":[{"year":2009,"event":{"stored":[1260,"collection"]}},{"year":2021,"event":{"tested":{"seeds":50,"sprouted":43}}}],"orders":[],"is_recalled":false},{"id":150,"seeds":876,"ledger":[{"year":2011,"event":{"stored":[876,"collection"]}}],"orders":[],"is_recalled":false},{"id":151,"seeds":988,"ledger":[{"year":2012,"event":{"stored":[988,"collection"]}}],"orders":[],"is_recalled":false},{"id":152,"seeds":468,"ledger":[{"year":2026,"event":{"stored":[518,"collection"]}},{"year":2027,"event":{"tested":{"seeds":50,"sprouted":49}}}],"orders":[],"is_recalled":false},{"id":153,"seeds":612,"ledger":[{"year":1993,"event":{"stored":[662,"collection"]}},{"year":2022,"event":{"tested":{"seeds":50,"sprouted":38}}}],"orders":[],"is_recalled":false},{"id":154,"seeds":1178,"ledger":[{"year":2016,"event":{"stored":[1228,"collection"]}},{"year":2027,"event":{"tested":{"seeds":50,"sprouted":44}}}],"orders":[],"is_recalled":false},{"id":155,"seeds":1222,"ledger":[{"year":2019,"event":{"stored":[1222,"collection"]}}],"orders":[],"is_recalled":false},{"id":156,"seeds":1104,"ledger":[{"year":2022,"event":{"stored":[1104,"collection"]}}],"orders":[],"is_recalled":false},{"id":157,"seeds":361,"ledger":[{"year":2029,"event":{"stored":[361,"collection"]}}],"orders":[],"is_recalled":false},{"id":158,"seeds":352,"ledger":[{"year":2006,"event":{"stored":[352,"collection"]}}],"orders":[],"is_recalled":false},{"id":159,"seeds":566,"ledger":[{"year":2005,"event":{"stored":[566,"collection"]}}],"orders":[],"is_recalled":false},{"id":160,"seeds":388,"ledger":[{"year":2019,"event":{"stored":[438,"collection"]}},{"year":2029,"event":{"tested":{"seeds":50,"sprouted":44}}}],"orders":[],"is_recalled":false},{"id":161,"seeds":996,"ledger":[{"year":2017,"event":{"stored":[1046,"collection"]}},{"year":2023,"event":{"tested":{"seeds":50,"sprouted":46}}}],"orders":[],"is_recalled":false},{"id":162,"seeds":1020,"ledger":[{"year":2011,"event":{"stored":[1020,"collection"]}}],"orders":[],"is_recalled":false},{"id":163,"seeds":999,"ledger":[{"year":2006,"event":{"stored":[1049,"collection"]}},{"year":2029,"event":{"tested":{"seeds":50,"sprouted":31}}}],"orders":[],"is_recalled":false},{"id":164,"seeds":700,"ledger":[{"year":2014,"event":{"stored":[700,"collection"]}}],"orders":[],"is_recalled":false},{"id":165,"seeds":572,"ledger":[{"year":2014,"event":{"stored":[572,"collection"]}}],"orders":[],"is_recalled":false},{"id":166,"seeds":1024,"ledger":[{"year":2026,"event":{"stored":[1024,"collection"]}}],"orders":[{"purpose":"depositing","seeds":320,"author":"console"}],"is_recalled":false},{"id":167,"seeds":985,"ledger":[{"year":2012,"event":{"stored":[985,"collection"]}}],"orders":[{"purpose":{"shipping":"savers"},"seeds":60,"author":"console"}],"is_recalled":false},{"id":168,"seeds":1041,"ledger":[{"year":2024,"event":{"stored":[1091,"collection"]}},{"year":2028,"event":{"tested":{"seeds":50,"sprouted":50}}}],"orders":[],"is_recalled":false},{"id":169,"seeds":969,"ledger":[{"year":2029,"event":{"stored":[969,"collection"]}}],"orders":[],"is_recalled":false},{"id":170,"seeds":1244,"ledger":[{"year":2020,"event":{"stored":[1244,"collection"]}}],"orders":[{"purpose":"testing","seeds":50,"author":"console"}],"is_recalled":false},{"id":171,"seeds":323,"ledger":[{"year":2020,"event":{"stored":[323,"collection"]}}],"orders":[],"is_recalled":false},{"id":172,"seeds":694,"ledger":[{"year":2024,"event":{"stored":[694,"collection"]}}],"orders":[],"is_recalled":false},{"id":173,"seeds":1228,"ledger":[{"year":2026,"event":{"stored":[1228,"collection"]}}],"orders":[{"purpose":"depositing","seeds":320,"author":"console"}],"is_recalled":false},{"id":174,"seeds":1091,"ledger":[{"year":2028,"event":{"stored":[1091,"collection"]}}],"orders":[],"is_recalled":false},{"id":175,"seeds":1076,"ledger":[{"year":2020,"event":{"stored":[1126,"collection"]}},{"year":2025,"event":{"tested":{"seeds":50,"sprouted":48}}}],"orders":[],"is_recalled":false},{"id":176,"seeds":1075,"ledger":[{"year":2016,"event":{"stored":[1075,"collection"]}}],"orders":[{"purpose":"testing","seeds":50,"author":"console"}],"is_recalled":false},{"id":177,"seeds":410,"ledger":[{"year":2026,"event":{"stored":[460,"collection"]}},{"year":2029,"event":{"tested":{"seeds":50,"sprouted":38}}}],"orders":[{"purpose":"testing","seeds":50,"author":"console"}],"is_recalled":false},{"id":178,"seeds":503,"ledger":[{"year":2022,"event":{"stored":[553,"collection"]}},{"year":2029,"event":{"tested":{"seeds":50,"sprouted":44}}}],"orders":[],"is_recalled":false},{"id":179,"seeds":1161,"ledger":[{"year":2029,"event":{"stored":[1161,"collection"]}}],"orders":[],"is_recalled":false},{"id":180,"seeds":585,"ledger":[{"year":2008,"event":{"stored":[585,"collection"]}}],"orders":[],"is_recalled":false},{"id":181,"seeds":622,"ledger":[{"year":2008,"event":{"stored":[622,"collection"]}}],"orders":[],"is_recalled":false},{"id":182,"seeds":473,"ledger":[{"year":2013,"event":{"stored":[473,"collection"]}}],"orders":[],"is_recalled":false},{"id":183,"seeds":396,"ledger":[{"year":2017,"event":{"stored":[396,"collection"]}}],"orders":[],"is_recalled":false},{"id":184,"seeds":407,"ledger":[{"year":2012,"event":{"stored":[457,"collection"]}},{"year":2024,"event":{"tested":{"seeds":50,"sprouted":43}}}],"orders":[],"is_recalled":false},{"id":185,"seeds":377,"ledger":[{"year":2012,"event":{"stored":[377,"collection"]}}],"orders":[],"is_recalled":false},{"id":186,"seeds":161,"ledger":[{"year":1991,"event":{"stored":[211,"collection"]}},{"year":2018,"event":{"tested":{"seeds":50,"sprouted":35}}}],"orders":[],"is_recalled":false},{"id":187,"seeds":374,"ledger":[{"year":2017,"event":{"stored":[374,"collection"]}}],"orders":[],"is_recalled":false},{"id":188,"seeds":250,"ledger":[{"year":2016,"event":{"stored":[300,"collection"]}},{"year":2026,"event":{"tested":{"seeds":50,"sprouted":46}}}],"orders":[],"is_recalled":false},{"id":189,"seeds":579,"ledger":[{"year":2001,"event":{"stored":[579,"collection"]}}],"orders":[],"is_recalled":false},{"id":190,"seeds":423,"ledger":[{"year":2006,"event":{"stored":[473,"collection"]}},{"year":2023,"event":{"tested":{"seeds":50,"sprouted":39}}}],"orders":[],"is_recalled":false},{"id":191,"seeds":529,"ledger":[{"year":2011,"event":{"stored":[529,"collection"]}}],"orders":[],"is_recalled":false},{"id":192,"seeds":403,"ledger":[{"year":2001,"event":{"stored":[403,"collection"]}}],"orders":[],"is_recalled":false},{"id":193,"seeds":298,"ledger":[{"year":1977,"event":{"stored":[348,"collection"]}},{"year":2021,"event":{"tested":{"seeds":50,"sprouted":34}}}],"orders":[],"is_recalled":false},{"id":194,"seeds":283,"ledger":[{"year":1982,"event":{"stored":[283,"collection"]}}],"orders":[{"purpose":"testing","seeds":50,"author":"console"}],"is_recalled":false},{"id":195,"seeds":1226,"ledger":[{"year":2018,"event":{"stored":[1276,"collection"]}},{"year":2022,"event":{"tested":{"seeds":50,"sprouted":44}}}],"orders":[{"purpose":"depositing","seeds":320,"author":"console"}],"is_recalled":false},{"id":196,"seeds":1171,"ledger":[{"year":2017,"event":{"stored":[1171,"collection"]}}],"orders":[],"is_recalled":false},{"id":197,"seeds":892,"ledger":[{"year":2013,"event":{"stored":[892,"collection"]}}],"orders":[{"purpose":{"shipping":"breeder"},"seeds":200,"author":"console"}],"is_recalled":false},{"id":198,"seeds":1226,"ledger":[{"year":2022,"event":{"stored":[1276,"collection"]}},{"year":2024,"event":{"tested":{"seeds":50,"sprouted":48}}}],"orders":[],"is_recalled":false},{"id":199,"seeds":329,"ledger":[{"year":2004,"event":{"stored":[329,"collection"]}}],"orders":[],"is_recalled":false},{"id":200,"seeds":1030,"ledger":[{"year":2020,"event":{"stored":[1030,"collection"]}}],"orders":[],"is_recalled":false},{"id":201,"seeds":932,"ledger":[{"year":2008,"event":{"stored":[982,"collection"]}},{"year":2025,"event":{"tested":{"seeds":50,"sprouted":47}}}],"orders":[],"is_recalled":false},{"id":202,"seeds":724,"ledger":[{"year":2017,"event":{"stored":[774,"collection"]}},{"year":2020,"event":{"tested":{"seeds":50,"sprouted":48}}}],"orders":[],"is_recalled":false},{"id":203,"seeds":777,"ledger":[{"year":2024,"event":{"stored":[777,"collection"]}}],"orders":[],"is_recalled":false},{"id":204,"seeds":956,"ledger":[{"year":2012,"event":{"stored":[956,"collection"]}}],"orders":[],"is_recalled":false},{"id":205,"seeds":775,"ledger":[{"year":2016,"event":{"stored":[825,"collection"]}},{"year":2026,"event":{"tested":{"seeds":50,"sprouted":43}}}],"orders":[],"is_recalled":false},{"id":206,"seeds":778,"ledger":[{"year":2025,"event":{"stored":[828,"collection"]}},{"year":2026,"event":{"tested":{"seeds":50,"sprouted":49}}}],"orders":[],"is_recalled":false},{"id":207,"seeds":474,"ledger":[{"year":2019,"event":{"stored":[524,"collection"]}},{"year":2020,"event":{"tested":{"seeds":50,"sprouted":46}}}],"orders":[],"is_recalled":false},{"id":208,"seeds":598,"ledger":[{"year":2027,"event":{"stored":[598,"collection"]}}],"orders":[],"is_recalled":false},{"id":209,"seeds":1222,"ledger":[{"year":2028,"event":{"stored":[1222,"collection"]}}],"orders":[],"is_recalled":false},{"id":210,"seeds":1225,"ledger":[{"year":2013,"event":{"stored":[1225,"collection"]}}],"orders":[],"is_recalled":false},{"id":211,"seeds":990,"ledger":[{"year":2027,"event":{"stored":[1040,"collection"]}},{"year":2027,"event":{"tested":{"seeds":50,"sprouted":47}}}],"orders":[],"is_recalled":false},{"id":212,"seeds":356,"ledger":[{"year":2004,"event":{"stored":[406,"collection"]}},{"year":2028,"event":{"tested":{"seeds":50,"sprouted":24}}}],"orders":[],"is_recalled":false},{"id":213,"seeds":327,"ledger":[{"year":2027,"event":{"stored":[377,"collection"]}},{"year":2028,"event":{"tested":{"seeds":50,"sprouted":49}}}],"orders":[],"is_recalled":false},{"id":214,"seeds":737,"ledger":[{"year":1996,"event":{"stored":[787,"collection"]}},{"year":2025,"event":{"tested":{"seeds":50,"sprouted":27}}}],"orders":[],"is_recalled":false},{"id":215,"seeds":742,"ledger":[{"year":2015,"event":{"stored":[742,"collection"]}}],"orders":[],"is_recalled":false},{"id":216,"seeds":1107,"ledger":[{"year":2012,"event":{"stored":[1107,"collection"]}}],"orders":[],"is_recalled":false},{"id":217,"seeds":681,"ledger":[{"year":2017,"event":{"stored":[681,"collection"]}}],"orders":[],"is_recalled":false},{"id":218,"seeds":606,"ledger":[{"year":2029,"event":{"stored":[656,"collection"]}},{"year":2029,"event":{"tested":{"seeds":50,"sprouted":50}}}],"orders":[],"is_recalled":false},{"id":219,"seeds":1025,"ledger":[{"year":2029,"event":{"stored":[1075,"collection"]}},{"year":2029,"event":{"tested":{"seeds":50,"sprouted":47}}}],"orders":[],"is_recalled":false},{"id":220,"seeds":880,"ledger":[{"year":2014,"event":{"stored":[880,"collection"]}}],"orders":[],"is_recalled":false},{"id":221,"seeds":736,"ledger":[{"year":2025,"event":{"stored":[736,"collection"]}}],"orders":[],"is_recalled":false},{"id":222,"seeds":336,"ledger":[{"year":2021,"event":{"stored":[336,"collection"]}}],"orders":[],"is_recalled":false},{"id":223,"seeds":1078,"ledger":[{"year":2025,"event":{"stored":[1078,"collection"]}}],"orders":[],"is_recalled":false},{"id":224,"seeds":513,"ledger":[{"year":2027,"event":{"stored":[563,"collection"]}},{"year":2027,"event":{"tested":{"seeds":50,"sprouted":50}}}],"orders":[],"is_recalled":false},{"id":225,"seeds":1104,"ledger":[{"year":2012,"event":{"stored":[1104,"collection"]}}],"orders":[{"purpose":"testing","seeds":50,"author":"console"}],"is_recalled":false},{"id":226,"seeds":1059,"ledger":[{"year":2022,"event":{"stored":[1059,"collection"]}}],"orders":[],"is_recalled":false},{"id":227,"seeds":791,"ledger":[{"year":2027,"event":{"stored":[841,"collection"]}},{"year":2027,"event":{"tested":{"seeds":50,"sprouted":50}}}],"orders":[],"is_recalled":false},{"id":228,"seeds":641,"ledger":[{"year":2028,"event":{"stored":[691,"collection"]}},{"year":2029,"event":{"tested":{"seeds":50,"sprouted":47}}}],"orders":[],"is_recalled":false},{"id":229,"seeds":1105,"ledger":[{"year":2027,"event":{"stored":[1155,"collection"]}},{"year":2029,"event":{"tested":{"seeds":50,"sprouted":42}}}],"orders":[{"purpose":"depositing","seeds":320,"author":"console"}],"is_recalled":false},{"id":230,"seeds":713,"ledger":[{"year":2019,"event":{"stored":[713,"collection"]}}],"orders":[],"is_recalled":false},{"id":231,"seeds":934,"ledger":[{"year":2025,"event":{"stored":[934,"collection"]}}],"orders":[],"is_recalled":false},{"id":232,"seeds":1098,"ledger":[{"year":2023,"event":{"stored":[1148,"collection"]}},{"year":2025,"event":{"tested":{"seeds":50,"sprouted":46}}}],"orders":[],"is_recalled":false},{"id":233,"seeds":650,"ledger":[{"year":2029,"event":{"stored":[700,"collection"]}},{"year":2029,"event":{"tested":{"seeds":50,"sprouted":46}}}],"orders":[],"is_recalled":false},{"id":234,"seeds":430,"ledger":[{"year":2006,"event":{"stored":[480,"collection"]}},{"year":2025,"event":{"tested":{"seeds":50,"sprouted":31}}}],"orders":[],"is_recalled":false},{"id":235,"seeds":1059,"ledger":[{"year":2021,"event":{"stored":[1059,"collection"]}}],"orders":[],"is_recalled":false},{"id":236,"seeds":1050,"ledger":[{"year":2029,"event":{"stored":[1100,"collection"]}},{"year":2029,"event":{"tested":{"seeds":50,"sprouted":49}}}],"orders":[],"is_recalled":false},{"id":237,"seeds":356,"ledger":[{"year":2023,"event":{"stored":[406,"collection"]}},{"year":2026,"event":{"tested":{"seeds":50,"sprouted":50}}}],"orders":[],"is_recalled":false},{"id":238,"seeds":812,"ledger":[{"year":2022,"event":{"stored":[812,"collection"]}}],"orders":[],"is_recalled":false},{"id":239,"seeds":647,"ledger":[{"year":2017,"event":{"stored":[697,"collection"]}},{"year":2019,"event":{"tested":{"seeds":50,"sprouted":49}}}],"orders":[],"is_recalled":false}],"field":{"plots":[{"lot":117,"seeds":160},{"lot":167,"seeds":320},{"lot":44,"seeds":320},{"lot":54,"seeds":160},{"lot":165,"seeds":320},{"lot":84,"seeds":320},{"lot":115,"seeds":160},null,null,null]},"goodwill":45,"requests":[{"lot":33,"from":"university"},{"lot":113,"from":"farmers"},{"lot":167,"from":"savers"},{"lot":197,"from":"breeder"}]},"censuses":[{"secure":199,"fading":35,"critical":6,"lost":[]}]}