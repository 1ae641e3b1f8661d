region,county,town,population
Coast,Gull,Bramcombe,483
Coast,Gull,Crowby,32716
Coast,Gull,Dunby,1207
Coast,Gull,Fernmere,7029
Coast,Gull,Gorsecombe,1296
Coast,Gull,Gorsegate,2138
Coast,Gull,Hartford,2640
Coast,Gull,Ivyholme,4255
Coast,Gull,Larkmere,214
Coast,Gull,Thorngate,1327
Coast,Gull,Thornwick,23557
Coast,Gull,Wickton,29282
Coast,Gull,Yewcombe,1544
Coast,Harbor,Ashgate,1598
Coast,Harbor,Crowton,8175
Coast,Harbor,Hartmere,4488
Coast,Harbor,Ivythorpe,45
Coast,Harbor,Millbridge,405
Coast,Harbor,Nethercombe,35227
Coast,Harbor,Netherford,98
Coast,Harbor,Nethergate,1716
Coast,Harbor,Netherholme,830
Coast,Harbor,Netherwick,4273
Coast,Harbor,Oakfield,187
Coast,Harbor,Penfield,9734
Coast,Harbor,Rushwick,75797
Coast,Harbor,Stonecombe,2968
Coast,Saltmarsh,Ashfield,36871
Coast,Saltmarsh,Ashthorpe,3193
Coast,Saltmarsh,Ashwick,44405
Coast,Saltmarsh,Bramton,11933
Coast,Saltmarsh,Bramwick,14364
Coast,Saltmarsh,Elderford,16171
Coast,Saltmarsh,Ivygate,933
Coast,Saltmarsh,Larkwick,121
Coast,Saltmarsh,Millfield,1632
Coast,Saltmarsh,Quarrythorpe,2094
Coast,Saltmarsh,Rushbridge,1254
Coast,Saltmarsh,Stonefield,432
Coast,Saltmarsh,Yewton,88136
Highlands,Corrie,Ashford,43
Highlands,Corrie,Bramfield,60
Highlands,Corrie,Duncombe,26
Highlands,Corrie,Dunstead,6
Highlands,Corrie,Ferncombe,239
Highlands,Corrie,Fernwick,22
Highlands,Corrie,Ivyfield,23
Highlands,Corrie,Ivyton,11
Highlands,Corrie,Kingsthorpe,1
Highlands,Corrie,Larkby,13
Highlands,Corrie,Millthorpe,133
Highlands,Corrie,Netherthorpe,258
Highlands,Corrie,Oakford,87
Highlands,Corrie,Rushcombe,18
Highlands,Corrie,Wickford,31
Highlands,Fell,Brammere,15
Highlands,Fell,Coldwick,3
Highlands,Fell,Dungate,37
Highlands,Fell,Eldercombe,292
Highlands,Fell,Eldermere,472
Highlands,Fell,Fernbridge,1
Highlands,Fell,Fernford,2
Highlands,Fell,Hartbridge,495
Highlands,Fell,Hartholme,47
Highlands,Fell,Kingscombe,22
Highlands,Fell,Larkfield,25
Highlands,Fell,Millby,0
Highlands,Fell,Penford,26
Highlands,Fell,Quarrystead,28
Highlands,Fell,Rushholme,23
Highlands,Fell,Thornby,0
Highlands,Scree,Ashby,253
Highlands,Scree,Ashton,237
Highlands,Scree,Bramford,36
Highlands,Scree,Bramholme,466
Highlands,Scree,Dunholme,4
Highlands,Scree,Dunmere,26
Highlands,Scree,Fernstead,18
Highlands,Scree,Hartby,95
Highlands,Scree,Hartcombe,8
Highlands,Scree,Hartstead,420
Highlands,Scree,Kingsby,0
Highlands,Scree,Nethermere,157
Highlands,Scree,Oakthorpe,43
Highlands,Scree,Quarrybridge,44
Highlands,Scree,Quarryford,236
Highlands,Scree,Quarrywick,214
Highlands,Scree,Yewholme,59
Highlands,Tarn,Bramgate,0
Highlands,Tarn,Coldford,9
Highlands,Tarn,Coldgate,9
Highlands,Tarn,Coldholme,14
Highlands,Tarn,Elderfield,107
Highlands,Tarn,Elderwick,77
Highlands,Tarn,Fernthorpe,20
Highlands,Tarn,Gorseford,2
Highlands,Tarn,Gorsestead,40
Highlands,Tarn,Oakton,0
Highlands,Tarn,Rushstead,70
Highlands,Tarn,Stonestead,151
Highlands,Tarn,Thornthorpe,307
Midlands,Barley,Ashstead,44307
Midlands,Barley,Coldfield,95
Midlands,Barley,Crowfield,2407
Midlands,Barley,Ivycombe,971
Midlands,Barley,Kingsgate,225
Midlands,Barley,Kingston,1115
Midlands,Barley,Larkcombe,121
Midlands,Barley,Millcombe,2942
Midlands,Barley,Oakgate,6277
Midlands,Barley,Thornford,896
Midlands,Barley,Wickby,152
Midlands,Barley,Yewfield,390
Midlands,Barley,Yewwick,557
Midlands,Loam,Ashmere,88
Midlands,Loam,Coldmere,15609
Midlands,Loam,Crowcombe,1078
Midlands,Loam,Hartton,9001
Midlands,Loam,Millholme,3100
Midlands,Loam,Oakcombe,11533
Midlands,Loam,Oakmere,1022
Midlands,Loam,Penmere,466
Midlands,Loam,Penton,193
Midlands,Loam,Penwick,84
Midlands,Loam,Yewstead,2751
Midlands,Orchard,Ashcombe,539
Midlands,Orchard,Coldstead,4579
Midlands,Orchard,Crowford,6084
Midlands,Orchard,Elderholme,85
Midlands,Orchard,Gorseby,2136
Midlands,Orchard,Ivymere,284
Midlands,Orchard,Millford,1573
Midlands,Orchard,Millmere,1905
Midlands,Orchard,Penholme,329
Midlands,Orchard,Rushgate,2562
Midlands,Orchard,Thornstead,1490
Midlands,Orchard,Wickbridge,5355
Midlands,Orchard,Wickholme,888
Midlands,Orchard,Wickthorpe,12682
Moors,Bracken,Coldthorpe,8
Moors,Bracken,Fernfield,180
Moors,Bracken,Fernton,23
Moors,Bracken,Hartgate,1
Moors,Bracken,Kingsfield,7
Moors,Bracken,Larkthorpe,123
Moors,Bracken,Pengate,667
Moors,Bracken,Quarrymere,237
Moors,Bracken,Rushthorpe,109
Moors,Bracken,Stonebridge,385
Moors,Bracken,Stonethorpe,4
Moors,Bracken,Thornholme,18
Moors,Bracken,Thornton,15
Moors,Bracken,Wickfield,32
Moors,Heather,Brambridge,83
Moors,Heather,Bramthorpe,248
Moors,Heather,Coldby,53
Moors,Heather,Crowwick,15
Moors,Heather,Dunford,21
Moors,Heather,Eldergate,1952
Moors,Heather,Fernholme,1
Moors,Heather,Gorsebridge,218
Moors,Heather,Gorsewick,238
Moors,Heather,Ivywick,31
Moors,Heather,Kingsford,243
Moors,Heather,Millton,1008
Moors,Heather,Penbridge,1303
Moors,Heather,Quarryfield,320
Moors,Heather,Wickcombe,232
Moors,Heather,Yewby,394
Moors,Heather,Yewthorpe,219
Moors,Peat,Ashholme,68
Moors,Peat,Coldbridge,18
Moors,Peat,Ferngate,457
Moors,Peat,Ivyby,573
Moors,Peat,Larkbridge,54
Moors,Peat,Larkgate,1577
Moors,Peat,Larkton,153
Moors,Peat,Netherfield,21
Moors,Peat,Oakholme,243
Moors,Peat,Oakwick,2684
Moors,Peat,Penstead,265
Moors,Peat,Penthorpe,30
Moors,Peat,Quarrygate,2
Moors,Peat,Stonemere,21
